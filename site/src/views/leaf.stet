// The small drawing that stands for a species wherever it appears.
import ../rules/species { Sketch, Species }

const tint_count = 6

// A commoner species has a larger leaf.
pub view Leaf(species: Species, ...svg) {
  <Drawing
    sketch={species.sketch}
    class="tint-{species.id.floor_mod(tint_count)} is-{species.abundance.name}"
    ...
  />
}

// A row of leaves, which draws no more than `most` and then counts the rest.
pub view Leaves(species: [Species], most: Size) {
  <span class="leaves" role="img" aria-label="{species.size} species">
    for one in species[..min(species.size, most)] { <Leaf species={one} data-tip={one.name}/> }
    if species.size > most { <small>"+{species.size - most}"</small> }
  </span>
}

pub view Drawing(sketch: Sketch, ...svg) {
  (blade, veins) = paths(sketch)
  <svg class="leaf" class.needles={blade == ""} viewBox="0 0 24 24" aria-hidden="true" ...>
    <path class="blade" d={blade}/>
    <path class="veins" d={veins}/>
  </svg>
}

// The blade is filled, and the veins are lines over it. Needles are lines alone.
table paths(sketch: Sketch) -> (Literal, Literal) {
  :oval        =>
    ("M12 1C18 6 19.5 14 12 20C4.5 14 6 6 12 1Z", "M12 23V6M9 12.5l3 3.5 3-3.5M9.7 8.5l2.3 3 2.3-3")
  :toothed     => (
    "M12 1 14.6 4 14.4 5 16.8 7 16.2 8 18.2 10.3 17.2 11.2 18.4 13.8 17 14.4 17.2 17 15.4 17.4 14.8 19.2 12 20 9.2 19.2 8.6 17.4 6.8 17 7 14.4 5.6 13.8 6.8 11.2 5.8 10.3 7.8 8 7.2 7 9.6 5 9.4 4Z",
    "M12 23V5M8.5 14l3.5 3 3.5-3M8.5 10l3.5 3 3.5-3M10 7l2 2 2-2",
  )
  :heart       => (
    "M12 1C14 6 20 9 20 14.5C20 19 15 20.5 12 18.5C9 20.5 4 19 4 14.5C4 9 10 6 12 1Z",
    "M12 23V7M7.5 14l4.5 3 4.5-3M9 10.5l3 2.5 3-2.5",
  )
  :maple       => (
    "M12 0.8 14 4.6 16 3.8 15.2 10 18.2 7 19 8.8 22.6 8.2 21.4 12 22.8 13 17.4 16.6 18.2 19 12 18 5.8 19 6.6 16.6 1.2 13 2.6 12 1.4 8.2 5 8.8 5.8 7 8.8 10 8 3.8 10 4.6Z",
    "M12 23V6M6 12l6 5 6-5",
  )
  :oak         => (
    "M12 1c2.5 0 2.8 2.5 2 4.5 3.5-2.5 6 1 1 4.3 5.5-2 6 3-.5 4.7 4-.3 3.5 3.2-2.5 5.5-6-2.3-6.5-5.8-2.5-5.5-6.5-1.7-6-6.7-.5-4.7-5-3.3-2.5-6.8 1-4.3C9.2 3.5 9.5 1 12 1Z",
    "M12 23V5M8 11.8l4 2 4-2M9 7.5l3 2.5 3-2.5",
  )
  :pointed_oak => (
    "M12 0.5 13.4 3.6 15.6 2.8 13.8 7.4 19.6 4.4 18.6 7 20.6 7.8 14.2 12 21.4 10.8 19.4 13 20.6 14.4 14.4 16 18 17.2 12 20.4 6 17.2 9.6 16 3.4 14.4 4.6 13 2.6 10.8 9.8 12 3.4 7.8 5.4 7 4.4 4.4 10.2 7.4 8.4 2.8 10.6 3.6Z",
    "M12 23V5M7.5 13l4.5 2 4.5-2M8 8l4 3 4-3",
  )
  :mitten      => (
    "M11 1c4 1.5 4.5 6 3.5 9.5C16 7.5 19 6 21 7c0 5-4 10.5-9 13C4 15 4.5 4.5 11 1Z",
    "M12 23c0-5-1.5-11-1.5-17M11.7 17l6-6.5",
  )
  :tulip       => (
    "M12 5.5 18 2c-1 3-1.5 6-1 8l5 .5c-1 5.5-5 8-10 8s-9-2.5-10-8l5-.5c.5-2 0-5-1-8Z",
    "M12 23V8M6.5 13.5l5.5 3 5.5-3M9 8.5l3 4 3-4",
  )
  :leaflets    => (
    "M12 .5q4 4.5 0 9-4-4.5 0-9ZM12 12q2.5-6 9.5-6-2 6.5-9.5 6ZM12 12Q9.5 6 2.5 6q2 6.5 9.5 6ZM12 18q3-5 9-4.5-2.5 5.5-9 4.5ZM12 18q-3-5-9-4.5 2.5 5.5 9 4.5Z",
    "M12 23V6",
  )
  :pine        =>
    ("", "M12 23v-4M12 19V1M12 19Q13 9 17 2M12 19Q11 9 7 2M12 19q4-8 9.5-13M12 19Q8 11 2.5 6")
  :fir         => (
    "",
    "M12 23V2M8.5 3 12 6l3.5-3M6.5 6 12 9.5 17.5 6M5 9.5l7 3.5 7-3.5M4.5 13l7.5 3.5 7.5-3.5M5.5 17l6.5 3 6.5-3",
  )
  :cedar       => (
    "",
    "M12 23V1.5M12 19l8.5-8M12 19l-8.5-8M12 12l5.5-7.5M12 12 6.5 4.5M16 15.2V11M8 15.2V11M16 15.2h4.5M8 15.2H3.5",
  )
}
