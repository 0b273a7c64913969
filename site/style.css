@import "stet/look";
@import "./scene.css";

@palette { color: #f3b62b }
