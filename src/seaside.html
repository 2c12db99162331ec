<rect width="880" height="640" fill="#fff8e7"/>
<path d="M0 380H880V640H0Z" fill="#ffefcf"/>
<path d="M0 462H880V640H0Z" fill="#ffe1b8"/>
<path d="M0 516H880V640H0Z" fill="#ffd0a6"/>
<g transform="translate(722 488)">
  <circle r="134" fill="none" stroke="#ffa53d" stroke-width="22" stroke-dasharray="7 16.4"/>
  <circle r="116" fill="#ffb877"/><circle r="100" fill="#ffd699"/><circle r="84" fill="#ffeab8"/>
</g>
<g>
  <path d="M-10 570Q90 496 250 570Z" fill="#e9b04f"/>
  <path d="M70 546Q64 496 84 458L91 460Q76 498 84 544Z" fill="#7a4426"/>
  <path d="M87 460Q56 432 28 466Q58 450 87 460Q44 458 42 498Q60 470 87 460Q70 422 44 428Q70 438 87 460Q102 420 134 434Q106 438 87 460Q128 444 144 484Q118 460 87 460Q116 470 114 500Q102 474 87 460Z" fill="#187f34"/>
  <g transform="translate(156 512)" stroke="#2a2026" stroke-linecap="round" stroke-linejoin="round">
    <path d="M-15 6V26M-9 6L-7 27M9 6V30M15 4L17 32M-19-5L-24-13M20-22Q16-34 8-32M30-12V-5" fill="none" stroke-width="3.5"/>
    <path d="M-19-5Q0-9 11-6L18-22L25-23L35-15L32-11L24-11L17 7Q0 12-18 7ZM18-20L11-17" fill="#2a2026" stroke-width="3"/>
  </g>
</g>
<g transform="translate(420 560) rotate(-3)">
  <path d="M-18-50L-14-76H6L8-50Z" fill="#cf1f2e"/>
  <path d="M-50-22V-52H36L50-22Z" fill="#fff" stroke="#1f47b8" stroke-width="3" stroke-linejoin="round"/>
  <path d="M-35-37H30" stroke="#1f47b8" stroke-width="10" stroke-dasharray="0 20" stroke-linecap="round"/>
  <path d="M-78-24H88L62 14H-68Z" fill="#1f47b8"/>
  <g fill="#fff"><circle cx="-16" cy="-86" r="7"/><circle cx="-36" cy="-92" r="9"/><circle cx="-61" cy="-93" r="11"/></g>
</g>
<path d="M0 562q20 12 40 0t40 0t40 0t40 0t40 0t40 0t40 0t40 0t40 0t40 0t40 0t40 0t40 0t40 0t40 0t40 0t40 0t40 0t40 0t40 0t40 0t40 0V640H0Z" fill="#9fe0d8"/>
<path d="M0 594q20-12 40 0t40 0t40 0t40 0t40 0t40 0t40 0t40 0t40 0t40 0t40 0t40 0t40 0t40 0t40 0t40 0t40 0t40 0t40 0t40 0t40 0t40 0V640H0Z" fill="#45bdbd"/>
