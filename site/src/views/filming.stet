// The screen where the shoot days are set, beside the sheets that they give.
import icons { Icon }
import extra/sortable
import ../rules/scenes { Scene, SceneId }
import ../rules/schedule { Slot }
import ../rules/sheets { Sheet, plan }
import ../rules/ticks
import ../workshop
import ./labels { ClashBadge }
import ./schedule_box { ScheduleBox }
import ./sheet { DayPage, SheetPage }

pub view Filming() {
  var is_typing = false

  live plans = plan(workshop.book)
  live days = @plans.map(day => day.sheets)
  live all_sheets = @days.flatten()
  live change_count = @plans.sum(day => day.change_count())
  live shot_count = ticks.shot_count(workshop.book)
  live board = sortable.board(
    @days,
    sheet => sheet.scene.id,
    sheet => sheet.scene.label(),
    on.move: move_scene(value),
  )

  <div class="filming">
    <section class="order" aria-label="Setups">
      <div class="order-head">
        <h2 class="caption">"Filming order"</h2>
        if @shot_count > 0 {
          <p class="shot-count">
            "{@shot_count} of {@all_sheets.size.with_noun("scene", "scenes")} shot"
          </p>
        }
      </div>
      <p class="total">
        <strong>{@change_count.with_noun("change", "changes")}</strong>
        " over {@plans.sum(day => day.setup_count()).with_noun("setup", "setups")}"
      </p>
      <div class="orders">
        <button class="small" on.click={use_story_order()}>"Use story order"</button>
        <button class="small" on.click={@is_typing = true}>"Type a schedule"</button>
      </div>
      <div class="days">
        for index, day in workshop.days key index {
          <div class="day">
            <DayBar day={index} name={day.name}/>
            <sortable.Column
              board={@board}
              index={index}
              label="Shoot day {index + 1}"
              class="scene-rows"
            >
              view row(sheet) {
                <SheetButton sheet={sheet}/>
                <ShotBox scene={sheet.scene}/>
                if sheet.slot.place > 0 { <SplitButton sheet={sheet}/> }
              }
            </sortable.Column>
          </div>
        }
      </div>
      <small class="keys muted wide-only">
        "By keyboard, Space lifts a scene. ↑ ↓ move it within its day, and ← → between days."
      </small>
    </section>
    <div class="sheets">
      for sheet in @all_sheets key sheet.scene.id {
        day = @plans.get(sheet.slot.day) else continue
        if sheet.slot.place == 0 { <DayPage day={sheet.slot.day} plan={day}/> }
        <SheetPage sheet={sheet} day_title={day.title}/>
      }
    </div>
    if @is_typing { <ScheduleBox on.close={@is_typing = false}/> }
  </div>
}

// `day` counts from 0.
view DayBar(day: Size, name: Str) {
  <div class="day-bar">
    <button
      id="day-bar-{day}"
      class="plain day-number"
      aria-label="Show day {day + 1}"
      on.click={Window.scroll_to("day-{day + 1}")}
    >
      "Day {day + 1}"
    </button>
    <input
      aria-label="Name of day {day + 1}"
      placeholder="Name it"
      value={name}
      on.input={workshop.film_in(schedule.named(workshop.days, day, value), in_burst: true)}
    />
    if day > 0 {
      <button
        class="small ghost"
        aria-label="Join day {day + 1} to the day before"
        data-tip="Join to the day before"
        on.click={join_day(day)}
      >
        <Icon name={icons.arrow_up_to_line}/>"Join"
      </button>
    }
  </div>
}

view SplitButton(sheet: Sheet) {
  <button
    class="small ghost icon split-day"
    aria-label="Start a new day at {sheet.scene.label()}"
    data-tip="Start a new day here"
    on.click={start_day(sheet.slot)}
  >
    <Icon name={icons.scissors}/>
  </button>
}

view SheetButton(sheet: Sheet) {
  scene = sheet.scene

  <button
    class="plain scene-button"
    aria-label="Show the sheet for {scene.label()}"
    on.click={Window.scroll_to("sheet-{scene.id}")}
  >
    <strong>{scene.label()}</strong>
    <ClashBadge look={sheet.look}/>
    if sheet.setup is some(setup) {
      <small class="aside">{setup.changes.size().with_noun("change", "changes")}</small>
    }
    <span class="title">{scene.title}</span>
  </button>
}

view ShotBox(scene: Scene) {
  <label class="shot-box">
    <input
      type="checkbox"
      aria-label="Shot: {scene.label()}"
      checked={workshop.book.is_shot(scene.id)}
      on.change={workshop.tick(scene.id, checked)}
    />
    "Shot"
  </label>
}

fn move_scene(move: sortable.Move<SceneId>) {
  from = Slot { day: move.from.list, place: move.from.index }
  to = Slot { day: move.to.list, place: move.to.index }
  workshop.film_in(schedule.moved(workshop.days, from, to))
}

// The button that does either of these goes, so the focus moves to the day that it made.
fn start_day(at: Slot) {
  workshop.film_in(schedule.split(workshop.days, at))
  Window.focus("day-bar-{at.day + 1}")
}

fn join_day(day: Size) {
  workshop.film_in(schedule.joined(workshop.days, day))
  Window.focus("day-bar-{day - 1}")
}

fn use_story_order() {
  workshop.film_in(schedule.in_story_order(workshop.days, workshop.book.story.ids()))
}
