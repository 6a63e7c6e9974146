<svg xmlns="http://www.w3.org/2000/svg" viewBox="-50 -50 100 100"><rect x="-50" y="-50" width="100" height="100" rx="16" fill="#243d44"/><path transform="rotate(90) scale(.85)" d="M0 -46 L26 -15.4 A34 34 0 1 1 -26 -15.4 Z" fill="#e02d3c" stroke="#fff" stroke-width="7" stroke-linejoin="round"/></svg>
