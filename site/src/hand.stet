// What the person is holding or has selected, and what becomes of it when it's put down.
import browser
import page
import extra/sortable/dragging
import widgets/toasts
import ./rules/blocks { Block, BlockId, Design, Shape }
import ./rules/carry
import ./rules/dressing
import ./rules/spots { Side, Spot }
import ./rules/versions { Version }
import ./views/layout
import ./workshop

pub type Held = new(Shape) | placed(BlockId)

// A piece stays on its spot until the pointer is this many pixels from where it was pressed.
const slip = 12.0

// A shape that has been pressed in the tray, and is waiting for a spot to be pressed.
pub var armed: Shape? = none
pub var selected: BlockId? = none
pub var dragged: Held? = none

// The spot that what's being dragged would land on.
pub var target: Spot? = none

var pressed_at = dragging.Point { x: 0.0, y: 0.0 }

live drag =
  dragging.drag<Held>(on.lift: lift(value), on.follow: aim(), on.drop: drop(), on.cancel: let_go())

live worn = carry.worn_after(workshop.scenes[..workshop.at + 1])

pub live pointer = @drag.pointer
pub live is_full = @armed is not none or @dragged is not none

pub fn select(id: BlockId?) { (@selected, @armed) = (id, none) }

pub fn toggle(shape: Shape) {
  @armed = if @armed == shape { none } else { shape }
  @selected = none
}

pub fn grab(held: Held, press: PointerEvent) {
  if @drag.begin(held, press.handle) {
    @pressed_at = dragging.Point { x: press.client_x, y: press.client_y }
  }
}

pub fn put_down() {
  @drag.stop()
  let_go()
  select(none)
}

pub fn place(shape: Shape, spot: Spot) {
  id = workshop.book.story.unused_block_id() else {
    toasts.show("This book has used up its block numbers.", kind: :error)
    return
  }

  workshop.apply(:record(id, :begin(Version(Block(shape, spot)))))
  select(id)
}

// Changes a block from the open scene on. It may have gone meanwhile, as by an undo during a drag.
pub fn alter(id: BlockId, change: fn(edit Block), in_burst: Bool = false) {
  var block = copy (@worn.get(id) else return).block
  change(edit block)
  workshop.apply(dressing.alteration(workshop.scenes, workshop.at, id, block), in_burst: in_burst)
}

// Every drag on Story begins with this, since a finger doesn't take the focus as a mouse does. It
// stores a typed day, and ends the last edit for the notice about shot scenes. Unlike a mouse, it
// leaves a slide's step to undo open, so the next slide joins that.
pub fn begin_drag() {
  if document.get_element_by_id("story-day") is some(field) { field.blur() }
  workshop.end_edit()
}

fn lift(held: Held) {
  begin_drag()

  // On a small screen, a selected block's fields would cover some of the spots.
  select(none)
  @dragged = held
  aim()
}

fn aim() {
  // A slow tap lifts a piece too, and may be on its number or its edge, nearer to another spot.
  has_traveled = (@pointer.x - @pressed_at.x).hypot(@pointer.y - @pressed_at.y) >= slip
  @target = if @dragged is some(:placed(id)) and not has_traveled {
    workshop.look.get(id)?.design.spot
  } else {
    Side.all.filter_map(side => spot_under_pointer(side)).first()
  }
}

fn spot_under_pointer(side: Side) -> Spot? {
  box = try page.rect(".board [data-side={side.name}]")
  layout.spot_near(side, (@pointer.x - box.x) / box.width, (@pointer.y - box.y) / box.height)
}

fn drop() {
  aim()
  if @target is some(spot) and @dragged is some(held) {
    match held {
      :new(shape) => place(shape, spot)
      :placed(id) => {
        alter(id, block => block.design.spot = spot)
        select(id)
      }
    }
  }

  let_go()
}

fn let_go() { (@dragged, @target) = (none, none) }
