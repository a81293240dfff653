<circle cy="44" r="9" fill="#dfe5d3"/>
<g fill="#faf2dc" font-size="13" letter-spacing="3">
  <text x="-170" y="49">THE BORDER GUARDS’</text>
  <text x="170" y="49">GARDENING SOCIETY</text>
</g>

<text y="142" font-size="50" fill="#35573f">The Confiscated Note</text>
<text y="174" font-size="17" font-style="italic" fill="#8a6a45">Campanula absentia, a hardy perennial in E major</text>

<g clip-path="url(#window)">
  <rect x="-334" y="196" width="668" height="200" fill="#d5e6e6"/>
  <circle cx="238" cy="262" r="46" fill="#f9ebbd" opacity=".6"/>
  <circle cx="238" cy="262" r="31" fill="#f7d988"/>
  <path d="M-10 240h62M14 228h22M-130 226h44" stroke="#fbf8ec" stroke-width="15" stroke-linecap="round"/>
  <path d="M-334 300Q-230 240 -90 292T150 290T334 284V396H-334z" fill="#b7cfb0"/>
  <use href="#tree" x="-296" y="306"/>
  <use href="#tree" x="292" y="322"/>
  <use href="#tree" x="314" y="330"/>
  <path d="M-334 336Q-160 304 20 330T334 322V396H-334z" fill="#97b97f"/>
  <path d="M-200 396Q-170 350 -128 319H-112Q-110 356 -84 396z" fill="#e6d5a6"/>

  <!-- The sentry box and its barrier. -->
  <rect x="-268" y="270" width="58" height="98" fill="#fffaf0"/>
  <path d="M-239 280V368" stroke="#c8604f" stroke-width="58" stroke-dasharray="11 11"/>
  <path d="M-254 368V304a15 15 0 0 1 30 0V368z" fill="#4b3a30"/>
  <path d="M-278 274L-239 242L-200 274z" fill="#3d5a6c"/>
  <path d="M-194 370V338" stroke="#3d5a6c" stroke-width="8"/>
  <path d="M-204 346L-92 286" stroke="#fffaf0" stroke-width="7" stroke-linecap="round"/>
  <path d="M-204 346L-92 286" stroke="#c8604f" stroke-width="7" stroke-dasharray="14 14"/>

  <!-- The guards' bed. Nothing flowers here, so every flower on the packet stands for an E. -->
  <path d="M34 380Q44 358 104 358T178 380Q104 388 34 380z" fill="#805a3e"/>
  <g transform="translate(-6 374)" color="#f0c7a0">
    <g transform="translate(36 -50) rotate(24)" fill="#7f9ba6">
      <path d="M2 0C2 -14 22 -14 22 0" fill="none" stroke="#7f9ba6" stroke-width="3"/>
      <rect width="25" height="22" y="-2" rx="3"/>
      <path d="M24 16L42 -2L44 1L24 20zM39 -6L49 4L51 -7z"/>
    </g>
    <path d="M88 -30q10 4 12 16M90 -34q18 4 22 20M86 -26q4 4 4 12" fill="none" stroke="#e8f4fa" stroke-width="2.4" stroke-linecap="round" stroke-dasharray="1 5"/>
    <use href="#guard"/>
  </g>
  <g transform="translate(196 376) scale(-1 1)" color="#b9835a">
    <path d="M34 -72V-18M28 -72H40" stroke="#a67c4e" stroke-width="4" stroke-linecap="round"/>
    <path d="M26 -22H42V-8Q34 4 26 -8z" fill="#7f9ba6"/>
    <use href="#guard"/>
  </g>
</g>
<rect x="-334" y="196" width="668" height="200" rx="60" fill="none" stroke="#35573f" stroke-width="2.5"/>
