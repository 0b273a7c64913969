// The boats in the Old Port, and the edge of its quay. Each floats or stands on the origin.

pub view Dhow() {
  <path d="M96 -18l8 -136" stroke="#4a2817" stroke-width="4"/>
  <path d="M196 -40L40 -204q14 90 -14 170q90 -22 170 -6z" fill="#fff1d6"/>
  <path d="M202 -34L36 -208" stroke="#4a2817" stroke-width="3"/>
  <path d="M4 -36h30l6 12q100 8 166 -14l-40 42h-146z" fill="#6d4020"/>
  <path d="M16 -14q100 6 172 -8" fill="none" stroke="#f3b62b" stroke-width="3"/>
}

pub view Freighter() {
  <path d="M24 -22v-38h12v-16h12v16h12v38z" fill="#f3d9cf"/>
  <path d="M72 -33h160" stroke="#b0485a" stroke-width="22" stroke-dasharray="30 2"/>
  <path d="M104 -51h94" stroke="#d98a55" stroke-width="12" stroke-dasharray="30 2"/>
  <path d="M0 -24h240l26 -8l-22 36h-234z" fill="#4b2c58"/>
}

pub view Railing() {
  <path d="M0 -34q100 34 200 0" fill="none" stroke="#e2bd8c" stroke-width="3"/>
  <path d="M-7 0v-36h-4v-9h22v9h-4v36z" fill="#3d2a3c"/>
}
