// A key to the sketches in the page plan.
import ../rules/flatplan { Tile }
import ./sketch { Sketch }

const plain = Tile { number: 1, folio: 1, paper: :white }

pub view Legend() {
  <ul aria-label="Key to the plan">
    <Example name="Chapter opens" tiles={[Tile { ..plain, art: :title }]}/>
    <Example name="Facing picture" tiles={halves(false)}/>
    <Example
      name="In color"
      tiles={[Tile { ..plain, art: :title, is_color: true, paper: :color }]}
    />
    <Example name="Split picture" tiles={halves(true)}/>
    <Example name="Wrong paper" tiles={[Tile { ..plain, art: :title, is_color: true }]}/>
    <Example name="Empty" tiles={[plain, plain]}/>
  </ul>
}

fn halves(is_split: Bool) -> List<Tile> {
  [Tile { ..plain, art: :first_half, is_split }, Tile { ..plain, art: :second_half, is_split }]
}

view Example(name: Str, tiles: [Tile]) {
  <li>
    <span class="example">
      for at, tile in tiles key at { <Sketch tile={tile}/> }
    </span>
    {name}
  </li>
}
