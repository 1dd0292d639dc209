// The pages on Sheets: one for each shoot day, and a sheet for each of its scenes.
import icons { Icon }
import ../rules/blocks { BlockId, Design, Piece, from_the_skin_out, in_order }
import ../rules/changes { ChangeList }
import ../rules/ready { Need }
import ../rules/sheets { DayPlan, Sheet }
import ../rules/spots { Side }
import ../rules/wording
import ../screens
import ../workshop
import ./figure { Figure }
import ./labels { ClashBadge, ClashWarnings, Number }

// `day` counts from 0.
pub view DayPage(day: Size, plan: DayPlan) {
  live to_shoot = plan.to_shoot()
  live needs = ready.needs(@to_shoot)

  <article
    class="day-page light"
    class.unprinted={@to_shoot.is_empty() or is_unprinted(day)}
    id="day-{day + 1}"
  >
    <Pages name="Shoot day {day + 1}">
      <header>
        <h3>"Shoot day {day + 1}"</h3>
        <About title={plan.title}/>
        if not @to_shoot.is_empty() {
          <button
            class="small"
            aria-label="Print this day: day {day + 1}"
            on.click={screens.print_day(day)}
          >
            <Icon name={icons.printer}/>"Print this day"
          </button>
        }
        <dl>
          <div><dt>"Setups"</dt><dd>{plan.setup_count()}</dd></div>
          <div><dt>"Changes"</dt><dd>{plan.change_count()}</dd></div>
        </dl>
      </header>
      <div class="day-body">
        <section class="scenes">
          <h4>"Scenes"</h4>
          <ol>
            for sheet in plan.sheets key sheet.scene.id {
              <li class.unprinted={sheet.setup is none}>
                <b>{sheet.scene.label()}</b>
                <span>" {sheet.scene.title} "</span>
                <ClashBadge look={sheet.look}/>
                if sheet.setup is none { <ShotBadge/> }
              </li>
            }
          </ol>
        </section>
        <section class="ready">
          <h4>"Have ready"</h4>
          if @to_shoot.is_empty() {
            <p>"Nothing. This day’s scenes are all shot."</p>
          } else if @needs.is_empty() {
            <p>"Nothing. The creature is bare all day."</p>
          }
          <ul>
            for need in @needs key (need.id, need.first) { <NeedLine need={need}/> }
          </ul>
        </section>
      </div>
    </Pages>
  </article>
}

fn is_unprinted(day: Size) -> Bool { screens.day_to_print is some(only) and only != day }

view ShotBadge() { <span class="badge success">"Shot"</span> }

// On paper, each further page that `children` runs on to has `name` at the top.
view Pages(name: Str, children: view()) {
  <div class="pages">
    <div class="running-head"><p><b>{name}</b> " continued"</p></div>
    children()
  </div>
}

view NeedLine(need: Need) {
  design = need.design
  stages = need.stages.filter_map(stage => design.shape.course.map(it => Text(it.name_of(stage))))

  <li>
    <Number id={need.id} design={design}/>
    <span>
      <b>{design.name}</b>
      " {design.spot.label}"
      if not stages.is_empty() { " · {wording.in_turn(stages)}" }
      <Particulars design={design}/>
      for note in need.notes { " " <em>{note}</em> }
    </span>
    <span class="times" class.again={need.times > 1}>" Goes on {wording.times(need.times)}"</span>
  </li>
}

view About(title: Str) {
  names = [workshop.book.creature, workshop.book.film].filter(name => not name.is_blank())

  <div class="about">
    <strong>{title}</strong>
    <small>{names.join(" · ")}</small>
  </div>
}

pub view SheetPage(sheet: Sheet, day_title: Str) {
  (scene, look) = (sheet.scene, sheet.look)

  <article
    class="sheet light"
    class.unprinted={sheet.setup is none or is_unprinted(sheet.slot.day)}
    id="sheet-{scene.id}"
  >
    <Pages name={scene.label()}>
      <Heading sheet={sheet} day_title={day_title}/>
      <ClashWarnings look={look}/>
      <div class="body">
        <div class="figures">
          for side in Side.all key side { <Figure look={look} side={side}/> }
        </div>
        <section class="changes">
          if sheet.setup is some(setup) {
            <h4>"Changes from {setup.previous else "the bare creature"}"</h4>
            <Changes list={setup.changes}/>
          } else {
            <p class="muted">"This scene is shot, so it has no changes and isn’t printed."</p>
          }
        </section>
        <section class="look">
          <h4>"The finished look"</h4>
          if look.is_empty() { <p>"The creature is bare."</p> }
          <ul>
            for (id, piece) in in_order(look) key id { <PieceLine id={id} piece={piece}/> }
          </ul>
        </section>
      </div>
    </Pages>
  </article>
}

view Heading(sheet: Sheet, day_title: Str) {
  (scene, slot) = (sheet.scene, sheet.slot)

  <header>
    <h3>{scene.label()}</h3>
    if sheet.setup is none { <ShotBadge/> }
    <About title={scene.title}/>
    <button
      class="small ghost"
      aria-label="Dress {scene.label()}"
      on.click={screens.open_on_bench(sheet.at)}
    >
      "Edit"
    </button>
    <dl>
      <div><dt>"Story day"</dt><dd>{scene.day}</dd></div>
      <div class="shoot-day">
        <dt>"Shoot day"</dt>
        <dd>
          {slot.day + 1}
          if not day_title.is_empty() { " " <span>{day_title}</span> }
        </dd>
      </div>
      if sheet.setup is some(setup) {
        <div><dt>"Setup"</dt><dd>"{setup.number} of {setup.count}"</dd></div>
      }
    </dl>
  </header>
}

view Changes(list: ChangeList) {
  if list.size() == 0 { <p>"Nothing to change."</p> }
  if not list.remove.is_empty() {
    <h5 class="caption remove">"Remove"</h5>
    <ul class="remove">
      for (id, piece) in in_order(list.remove) key id {
        <Line id={id} design={piece.design} summary={wording.summary(piece)}></Line>
      }
    </ul>
  }
  if not list.restage.is_empty() {
    <h5 class="caption restage">"Change stage"</h5>
    <ul class="restage">
      for (id, step) in in_order(list.restage) key id {
        next = Piece { ..step.piece, stage: step.to }.stage_name() else ""
        <Line
          id={id}
          design={step.piece.design}
          summary="{wording.summary(step.piece)} → {next}"
        ></Line>
      }
    </ul>
  }
  if not list.add.is_empty() {
    <h5 class="caption add">"Add"</h5>
    <ul class="add">
      for (id, piece) in from_the_skin_out(list.add) key id { <PieceLine id={id} piece={piece}/> }
    </ul>
  }
  if not list.notes.is_empty() {
    <h5 class="caption notes">"Stays on, new notes"</h5>
    <ul class="notes">
      for (id, piece) in in_order(list.notes) key id { <PieceLine id={id} piece={piece}/> }
    </ul>
  }
}

// A piece, with all that's needed to put it on.
view PieceLine(id: BlockId, piece: Piece) {
  <Line id={id} design={piece.design} summary={wording.summary(piece)}>
    <Particulars design={piece.design}/>
    if not piece.design.detail.is_empty() { " " <em>{piece.design.detail}</em> }
  </Line>
}

view Particulars(design: Design) {
  particulars = wording.particulars(design).map(it => it.words()).join(", ")

  if not particulars.is_empty() { " " <small>"({particulars})"</small> }
}

view Line(id: BlockId, design: Design, summary: Str, children: view()) {
  <li>
    <Number id={id} design={design}/>
    <span><b>{design.name}</b> " {summary}" children()</span>
  </li>
}
