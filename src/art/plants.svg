  <path id="leaf" d="M0 0C1 -8 8 -10 15 -7C13 1 6 4 0 0z"/>
  <g id="hole">
    <ellipse cy="25" rx="12" ry="9.5" fill="#a8805a"/>
    <ellipse cy="23" rx="10.5" ry="8" fill="#2f1e14"/>
    <path d="M0 24V8" class="stalk"/>
  </g>
  <g id="flower">
    <path d="M-16 4C-16 -14 0 -16 0 -2" class="stalk"/>
    <path d="M0 20v9" stroke="#d9a032" stroke-width="1.5"/>
    <circle cy="30" r="3" fill="#efbb45"/>
    <path d="M0 -3C-9 -3 -10 6 -10 13C-10 18 -12 21 -15 24Q-9 26 -6 22Q-3 26 0 27Q3 26 6 22Q9 26 15 24C12 21 10 18 10 13C10 6 9 -3 0 -3z"/>
    <path d="M-3 2Q-6 10 -6 20M3 2Q6 10 6 20" fill="none" stroke="#fff" stroke-opacity=".4" stroke-width="1.3" stroke-linecap="round"/>
    <path d="M-6 2Q-5 -5 0 -5Q5 -5 6 2L2.5 0L0 3L-2.5 0z" fill="#3f7350"/>
  </g>
  <g id="post" transform="rotate(8)">
    <rect x="-5" y="-92" width="10" height="128" rx="2" fill="#fffaf0" stroke="#9c4a3c"/>
    <path d="M0 -80V36" stroke="#c8604f" stroke-width="9" stroke-dasharray="15 15"/>
    <path d="M-9 -91L0 -103L9 -91z" fill="#3d5a6c"/>
  </g>
