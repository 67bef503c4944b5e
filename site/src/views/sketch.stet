// A page's paper, with a sketch that stands in for what's printed on it.
import ../rules/flatplan { Tile }

pub view Sketch(tile: Tile) {
  <span
    class="sketch"
    class.in-color={tile.is_color and not tile.is_on_wrong_paper()}
    class.faulty={tile.is_faulty()}
    data-paper={tile.paper}
    data-art={tile.art}
    data-variant={tile.page % 3}
  ></span>
}
