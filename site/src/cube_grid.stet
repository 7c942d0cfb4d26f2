// A pour's cubes by number, where the lab writes them off and puts them back.
import ../../share/broken_cube
import ../../share/shown_pour { ShownCube, ShownPour }
import ../../src/losses
import ./pour_dialog { PourDialog }

pub view CubeGrid(pour: ShownPour, may_handle: Bool, on.open: PourDialog) {
  <section class="stack">
    <div class="row">
      <h2>"Cubes"</h2>
      if may_handle and pour.counts.in_tank > 0 {
        <button class="small end" on.click={on.open(:write_off)}>"Write off cubes"</button>
      }
    </div>
    <ul class="cube-grid">
      for cube in pour.cubes { <CubeTile cube={cube}/> }
    </ul>
    for cube in pour.cubes if pour.void_reason is none {
      :written_off(reason) = cube.state else continue
      <div class="row loss">
        <p class="grow muted">"Cube {cube.number}: {reason}"</p>
        if may_handle and pour.certificate is none and not broken_cube.says_crushed(reason) {
          <button
            class="small ghost"
            aria-label="Put back cube {cube.number}"
            on.click={await Server.losses.put_back(pour.number, cube.number)}
          >
            "Put back"
          </button>
        }
      </div>
    }
  </section>
}

view CubeTile(cube: ShownCube) {
  <li class.curing={cube.state is :curing} class.written-off={cube.state is :written_off(_)}>
    <strong>"{cube.number} "</strong>
    <small>
      match cube.state {
        :curing => "in tank"
        :crushed(strength) => "{strength} MPa"
        :written_off(_) => "written off"
      }
    </small>
  </li>
}
