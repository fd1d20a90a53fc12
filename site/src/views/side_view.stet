import icons { Icon }
import ../angle { degrees, quarter_turn }
import ../band { percent_text }
import ../board { board }
import ../paint/beam { Beam }
import ../paint/colors { tag_color }
import ../pane { Stage }
import ../plane { Point }
import ../sign { Patch, Spot, patch_letter }

pub view SideView(window: board, patches: List<Patch>, on_edges: List<Spot> = []) {
  <section class="side-view" aria-label="Side view" tabindex="-1">
    if window.probe is some(spot) {
      <header>
        <h2>"Side view " <small>{place_name(spot, patches, on_edges)}</small></h2>
        <button
          class="icon ghost small"
          aria-label="Close the side view"
          on.click={window.look_at(none)}
        >
          <Icon name={icons.x}/>
        </button>
      </header>
      <Stages stages={window.pane.stages_at(spot)}/>
    } else {
      <p class="invitation">
        <Icon name={icons.pointer}/>
        "Touch any spot in the window to see its light from the side, film by film."
      </p>
    }
  </section>
}

pub view Stages(stages: List<Stage>) {
  <Beam stages={stages}/>
  <ol class="stages">
    <li><span>"Daylight "</span><b>"100%"</b></li>
    for stage in stages key stage.film.id {
      <li>
        <span style.color={tag_color(stage.film.id)}>"{stage.film.name()} "</span>
        <b>"{percent_text(stage.light)} "</b>
        <small>{reason(stage)}</small>
      </li>
    }
  </ol>
}

fn place_name(spot: Point, patches: [Patch], on_edges: [Spot]) -> Text {
  i = patches.find_where(patch => patch.spot.point() == spot) else return "at the crosshairs"
  if on_edges.has(patches[i].spot) { return "at patch {patch_letter(i)}, which is on an edge" }
  "at patch {patch_letter(i)}, which wants {patches[i].band.text()}"
}

fn reason(stage: Stage) -> Text {
  gap = stage.gap else return "halved"
  if gap == 0 {
    "lined up"
  } else if gap == quarter_turn {
    "crossed"
  } else {
    "{degrees(gap)}° off"
  }
}
