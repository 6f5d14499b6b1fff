import ../wall/puzzle { letter }

// A postage stamp, 30 units across and centered on (0, 0). Its value is its brick's length.
pub view Stamp(parcel: Int, length: Int) {
  <g class="stamp" data-parcel={letter(parcel)} transform="rotate({parcel * 5 % 9 - 4})">
    <rect class="perforation" x="-14" y="-12" width="28" height="24"/>
    <rect class="print" x="-12" y="-10" width="24" height="20"/>
    <text y="5"><tspan>{letter(parcel)}</tspan>"{length}"</text>
  </g>
}
