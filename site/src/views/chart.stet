// Every block against every scene, to see the whole story at once.
import fields
import icons { Icon }
import extra/data_table
import ../rules/blocks { BlockId, Design, in_order }
import ../rules/clashes
import ../rules/scenes { SceneId }
import ../rules/wording
import ../screens
import ../workshop
import ./art { Swatch }
import ./labels { Number }

// A block goes by the name and spot that it has when it's first seen.
data Row { id: BlockId, name: Text, spot: Text, kind: Text }

pub Row is fields.Fields

pub view Chart() {
  var is_in_filming_order = false

  // What's for paper is only drawn while it's being printed, so it doesn't slow the screen.
  var is_printing = false

  task follow_printing {
    loop {
      await Window.wait_for(["beforeprint"])
      @is_printing = true
      await Window.wait_for(["afterprint"])
      @is_printing = false
    }
  }

  live designs = first_designs()
  live rows = in_order(@designs).map(((id, design)) => Row {
    id,
    name: design.title(),
    spot: design.spot.label,
    kind: design.shape.kind.label,
  })

  live order = if @is_in_filming_order {
    workshop.book.filming()
  } else {
    List.filled_by(workshop.scenes.size, at => Size(at))
  }

  // The shoot day that each scene opens, if it opens one.
  live openers = if @is_in_filming_order { day_openers() } else { Map<SceneId, Size>() }

  live columns = [
    data_table.column("name", "Block", width: 190, also_shows: ["spot"]),
    data_table.column("kind", "Kind", filter: true, hidden: true),
  ] + @order.map(at => scene_column(at, @openers.has(workshop.scenes[at].id)))
  live table = data_table.table(@rows, row => "{row.id}", @columns, is_paged: false)

  <div class="chart">
    <div class="toolbar">
      <data_table.Search table={@table} label="Find a block or a spot"/>
      <data_table.Filter table={@table} field="kind"/>
      <div class="segmented" role="group" aria-label="Order of the scenes">
        <button aria-pressed={not @is_in_filming_order} on.click={@is_in_filming_order = false}>
          "Story order"
        </button>
        <button aria-pressed={@is_in_filming_order} on.click={@is_in_filming_order = true}>
          "Filming order"
        </button>
      </div>
    </div>
    <data_table.Table
      table={@table}
      label="Continuity chart"
      empty="Blocks show here once they’re on the creature."
      cards={false}
      class="pin-first chart-table"
    >
      view header(index, column) {
        if column.field.to_int() is some(at) {
          <SceneHeader at={at} openers={@openers}/>
        } else {
          <data_table.Header table={@table} index={index} column={column}/>
        }
      }
      view cell(row, field) {
        if field.to_int() is some(at) {
          <Cell id={row.id} at={at}/>
        } else {
          <Name row={row} designs={@designs}/>
        }
      }
    </data_table.Table>
  </div>
  if @is_printing {
    found = @table.matching_rows()

    // The page isn't told which way up the paper is, so the styles pick one of these.
    <div class="paper upright">
      <Paper across={5} order={@order} openers={@openers} rows={found} designs={@designs}/>
    </div>
    <div class="paper landscape">
      <Paper across={7} order={@order} openers={@openers} rows={found} designs={@designs}/>
    </div>
  }
}

// A table for each page's width of scenes. One that runs on has its headings on each page.
view Paper(
  across: Size,
  order: [Size],
  openers: Map<SceneId, Size>,
  rows: [Row],
  designs: Map<BlockId, Design>,
) {
  for index, places in order.chunks(across) key index {
    <table style.--scenes={places.size} style.--across={across}>
      <thead>
        <tr>
          <th scope="col">"Block"</th>
          for at in places { <SceneHeader at={at} openers={openers}/> }
        </tr>
      </thead>
      <tbody>
        for row in rows key row.id {
          <tr>
            <td><Name row={row} designs={designs}/></td>
            for at in places {
              <td class="scene-cell" class.opens-day={openers.has(workshop.scenes[at].id)}>
                <Cell id={row.id} at={at}/>
              </td>
            }
          </tr>
        }
      </tbody>
    </table>
  }
}

view Name(row: Row, designs: Map<BlockId, Design>) {
  design = designs.get(row.id) else return

  <span class="name">
    <Number id={row.id} design={design}/>
    <span><b>{row.name}</b><small>{row.spot}</small></span>
  </span>
}

// A scene's column is named by its place in the story.
fn scene_column(at: Size, opens_day: Bool) -> data_table.Column {
  data_table.column(
    "{at}",
    workshop.scenes[at].label(),
    width: 112,
    cell_class: if opens_day { "scene-cell opens-day" } else { "scene-cell" },
    has_data: false,
  )
}

fn day_openers() -> Map<SceneId, Size> {
  var openers = Map<SceneId, Size>()
  for index, day in workshop.days { openers[day.scenes[0]] = index }
  openers
}

fn first_designs() -> Map<BlockId, Design> {
  var designs = Map<BlockId, Design>()
  for look in workshop.looks {
    for id, piece in look {
      if not designs.has(id) { designs[id] = piece.design }
    }
  }

  designs
}

view SceneHeader(at: Int, openers: Map<SceneId, Size>) {
  scene = workshop.scenes.get(at) else return

  <th
    scope="col"
    class="scene-header"
    class.opens-day={openers.has(scene.id)}
    data-tip={scene.title}
  >
    if openers.get(scene.id) is some(index) and workshop.days.get(index) is some(day) {
      <span class="shoot-day"><b>"Shoot day {index + 1}"</b><small>{day.title()}</small></span>
    }
    <b>{scene.label()}</b><small>"Day {scene.day}"</small>
  </th>
}

view Cell(id: BlockId, at: Int) {
  look = workshop.looks.get(at) else return
  piece = look.get(id) else return
  scene = workshop.scenes[at]
  is_clash = not clashes.rivals(look, id).is_empty()
  description =
    "#{id} in {scene.label()}: {wording.summary(piece)}{if is_clash { ", clashing" } else { "" }}"

  <button
    class="plain bar"
    class.clash={is_clash}
    class.begins={scene.begins(id)}
    data-kind={piece.design.shape.kind.name}
    aria-label={description}
    data-tip={description}
    on.click={screens.open_on_bench(at, block: id)}
  >
    if piece.stage_name() is not none or scene.entries.has(id) {
      <Swatch shape={piece.design.shape} stage={piece.stage}/>
    }
    {piece.stage_name() else ""}
    if is_clash { <Icon name={icons.triangle_alert}/> }
  </button>
}
