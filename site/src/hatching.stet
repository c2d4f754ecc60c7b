// The engraver's conventions for each kind of soil. style.css pairs them with their tints.

table Hatch | width: Int | height: Int | strokes: Literal {
  loam      | 22         | 14          | "M2 1v5M8 7v5M13 2v4M19 8v4"
  rubble    | 46         | 26          | "M3 4l8-2 4 5-5 4-7-2zM23 14l9-2 4 6-6 5-7-3zM33 3l6-1 3 4-6 2zM7 18l5-1 2 4-6 2zM21 5h.3M42 17h.3"
  silt      | 30         | 12          | "M1 3h12M17 9h10M21 3h2M6 9h2"
  midden    | 38         | 24          | "M3 7q4-5 9-1M22 19q5 3 9-2M24 5l5 3M7 17l4 3M17 12h.3M34 11h.3M15 21h.3M33 2h.3"
  burnt     | 18         | 16          | "M2 2l4 4M6 2l-4 4M11 10l4 4M15 10l-4 4M13 4h.3M4 12h.3"
  clay      | 9          | 9           | "M0 9l9-9"
  sand      | 13         | 11          | "M2 2h.3M8 3h.3M5 6h.3M11 8h.3M2 9h.3"
  ash       | 24         | 14          | "M1 4q3-3 5 0t5 0M13 11q3-3 5 0t5 0"
  peat      | 16         | 10          | "M0 2h16M0 7h16M4 2v2M12 7v2"
  gravel    | 22         | 16          | "M3 4a2 1.5 0 1 0 0-.1zM13 11a2.5 2 0 1 0 0-.1zM16 3h.3M6 12h.3"
  natural   | 14         | 14          | "M0 0l14 14M14 0l-14 14"
  spoil     | 19         | 15          | "M2 4l3-2M11 3l3 2M6 11l3 1M15 12l1-3M8 6h.3M2 13h.3M17 6h.3"
}

// The patterns are drawn once, for every picture on the page to use.
pub view Hatching() {
  <svg class="hatching" aria-hidden="true">
    <defs>
      for hatch in Hatch.all {
        <pattern
          id="hatch-{hatch.name}"
          width={hatch.width}
          height={hatch.height}
          patternUnits="userSpaceOnUse"
        >
          <path d={hatch.strokes}/>
        </pattern>
      }
    </defs>
  </svg>
}
