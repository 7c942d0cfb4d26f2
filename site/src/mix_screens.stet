// The mixes and their required tests, which the lab chief sets.
import calls
import editing { Draft }
import icons { Icon }
import router
import widgets/dialog
import ../../share/words
import ../../src/account
import ../../src/mix { Requirement }
import ../../src/mixes { ListedMix, MixForm }
import ./layout { Field }
import ./shell { Shell }

view MixesScreen() at "/mixes" in Shell {
  live me = await Server.account.me()
  live listed = await Server.mixes.list()
  live may_edit = @me.jobs.has(:set_tests)

  <title>"Mixes"</title>
  <header>
    <hgroup><h1>"Mixes"</h1><p>"The tests that the lab chief requires of each pour."</p></hgroup>
    if @may_edit {
      <a class="button primary" href="/mixes/new"><Icon name={icons.plus}/>"Add a mix"</a>
    }
  </header>
  if @listed.is_empty() {
    <div class="empty">
      <h2>"No mixes yet"</h2>
      <p>"A pour can be registered once the lab chief has added its mix."</p>
    </div>
  }
  <div class="cards">
    for item in @listed { <MixCard item={item} may_edit={@may_edit}/> }
  </div>
}

view MixCard(item: ListedMix, may_edit: Bool) {
  <article class="card stack mix">
    <div class="row">
      <h2>{item.mix.name}</h2>
      if may_edit {
        <a class="button small end" href="/mixes/{item.id}" aria-label="Edit {item.mix.name}">
          "Edit"
        </a>
      }
    </div>
    <ul class="list">
      for test in item.mix.tests key test.age {
        <li>
          <div><strong>"{words.days(test.age)} "</strong></div>
          <span>
            {words.cubes(test.cubes)}
            if test.target is some(target) { ", to reach {target} MPa" }
          </span>
        </li>
      }
    </ul>
    <p class="muted">"Each pour needs at least {words.cubes(item.cubes_needed)}."</p>
  </article>
}

const usual_tests: List<Requirement> = [
  Requirement { age: 7, cubes: 3 },
  Requirement { age: 28, cubes: 3 },
]

view NewMixScreen() at "/mixes/new" in Shell {
  var draft = Draft<MixForm>.blank().preset((edit new) => new.tests.set(usual_tests))

  <title>"Add a mix"</title>
  <h1>"Add a mix"</h1>
  <form
    class="card form-card"
    edits={edit @draft}
    key={1}
    on.submit={
      _ = await Server.mixes.add(form)
      router.push("/mixes")
    }
  >
    <MixFields draft={edit @draft}/>
  </form>
}

view EditMixScreen(id: Text) at "/mixes/{id}" in Shell {
  live item = await Server.mixes.one(id)
  live decision = calls.deciding_on(@item)
  var draft = Draft.of(@item.mix)

  fn remove() {
    detail = "No more pours can be registered with it. Those in the register keep their tests."
    if await dialog.confirm(
      "Remove {@item.mix.name}?",
      detail: detail,
      accept: "Remove",
      is_destructive: true,
    ) {
      await Server.mixes.remove(@decision.seen)
      router.push("/mixes")
    }
  }

  <title>"Edit a mix"</title>
  <header>
    <hgroup>
      <h1>{@item.mix.name}</h1>
      <p>"A change applies to new pours. To change one that's in the tank, open that pour."</p>
    </hgroup>
    <button on.click={await remove()}>"Remove this mix"</button>
  </header>
  <form
    class="card form-card"
    edits={edit @draft}
    key={id}
    on.submit={
      await Server.mixes.update(id, form)
      router.push("/mixes")
    }
  >
    <MixFields draft={edit @draft}/>
  </form>
}

view MixFields(edit draft: Draft<MixForm>) {
  <Field label="Name" value={edit @draft.name} placeholder="C40/50 deck" required/>
  <div class="requirements">
    <span>"Age (days)"</span>
    <span>"Cubes"</span>
    <span>"Target (MPa)"</span>
    <span></span>
    for i in 0..@draft.tests.size {
      <RequirementFields
        number={i + 1}
        test={edit @draft.tests[i]}
        on.remove={_ = @draft.tests.remove(i)}
      />
    }
  </div>
  <div>
    <button type="button" on.click={@draft.tests.add().cubes.set(3)}>
      <Icon name={icons.plus}/>"Add a test"
    </button>
  </div>
  <footer>
    <button type="button" on.click={router.push("/mixes")}>"Cancel"</button>
    <button class="primary">"Save mix"</button>
  </footer>
}

view RequirementFields(number: Int, edit test: Draft<Requirement>, on.remove) {
  <div>
    <input aria-label="Age of test {number}" inputmode="numeric" value={edit @test.age} required/>
  </div>
  <div>
    <input
      aria-label="Cubes for test {number}"
      inputmode="numeric"
      value={edit @test.cubes}
      required
    />
  </div>
  <div>
    <input
      aria-label="Target of test {number}"
      inputmode="decimal"
      placeholder="None"
      value={edit @test.target}
    />
  </div>

  // The next test takes this one's place, so it would get a double click's second half.
  <button
    type="button"
    class="ghost icon"
    aria-label="Remove test {number}"
    on.click={if event.click_count <= 1 { on.remove() }}
  >
    <Icon name={icons.x}/>
  </button>
}
