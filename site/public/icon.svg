<svg xmlns="http://www.w3.org/2000/svg" viewBox="-2 -2 4 4">
  <circle r="2" fill="#4a24ad"/>
  <path fill="#ffc327" stroke="#1a1030" stroke-width="0.08" d="M0 0L-0.59 -0.81L0.00 -1.62L0.59 -0.81ZM0 0L0.59 -0.81L1.54 -0.50L0.95 0.31ZM0 0L0.95 0.31L0.95 1.31L0.00 1.00ZM0 0L0.00 1.00L-0.95 1.31L-0.95 0.31ZM0 0L-0.95 0.31L-1.54 -0.50L-0.59 -0.81Z"/>
</svg>
