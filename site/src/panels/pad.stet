// A foot for a touch screen, which flashes with how each of its steps landed.
import ../feet
import ../pads
import ../rules/round { Footfall }
import ../rules/route { Foot }

pub view Pad(foot: Foot, letter: Str, label: Str) {
  <button
    class="plain pad {foot.name}"
    aria-label={label}
    tabindex="-1"
    on.pointerdown={
      pads.touch(event.id)
      feet.step(foot, event.time_stamp)
    }
    on.pointerup={pads.lift(event.id)}
    on.pointerleave={pads.lift(event.id)}
  >
    <strong>{letter}</strong>
    <span>{label}</span>
    if pads.flash is some(flash) and flash.foot == foot {
      <span class="flash" key={flash.number}>{remark(flash.footfall)}</span>
    }
  </button>
}

fn remark(footfall: Footfall) -> Text {
  match footfall {
    :landed(_, off_ms) if round.is_sweet(off_ms) => "Spot on"
    :landed(_, off_ms) => if off_ms < 0 { "A touch early" } else { "A touch late" }
    :wrong_foot => "Other foot"
    :stray => "No step there"
    :free => ""
  }
}
