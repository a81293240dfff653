<defs>
  <clipPath id="window"><rect x="-334" y="196" width="668" height="200" rx="60"/></clipPath>
  <g id="guard">
    <path d="M-7 -30V-2M7 -30V-2" stroke="#2f4654" stroke-width="10"/>
    <path d="M-7 -12V-2h5M7 -12V-2h6" fill="none" stroke="#3f7350" stroke-width="10" stroke-linejoin="round" stroke-linecap="round"/>
    <path d="M-13 -70Q0 -77 13 -70L19 -26H-19z" fill="#3d5a6c"/>
    <path d="M-7 -64H8V-52H13L15 -28H-13L-11 -52H-7z" fill="#e9d7a8"/>
    <path d="M-5 -44H7V-36Q1 -32 -5 -36z" fill="#cdb57d"/>
    <circle cx="1" cy="-84" r="12" fill="currentColor"/>
    <path d="M-1 -85q2 2 4 0M7 -85q2 2 4 0M2 -79q3 3 6 0" fill="none" stroke="#3b2a1e" stroke-width="1.2" stroke-linecap="round"/>
    <path d="M-11 -90L-13 -106Q1 -111 14 -106L12 -90z" fill="#3d5a6c"/>
    <path d="M-11 -93H12" stroke="#c8604f" stroke-width="4"/>
    <path d="M-10 -90H19" stroke="#2f4654" stroke-width="3" stroke-linecap="round"/>
    <circle cx="3" cy="-101" r="2.5" fill="#efbb45"/>
    <path d="M9 -66Q18 -54 31 -56" fill="none" stroke="#3d5a6c" stroke-width="8" stroke-linecap="round"/>
    <circle cx="33" cy="-56" r="4.5" fill="currentColor"/>
  </g>
  <g id="tree">
    <path d="M0 0V-18" stroke="#805a3e" stroke-width="3"/>
    <path d="M0 -52C14 -38 15 -12 0 -11C-15 -12 -14 -38 0 -52z" fill="#6f9a6a"/>
  </g>
</defs>
