// The state of the interface, and what the operator can do to it. There are no ports here.
import ./history { History }
import ./results { Point, Status }
import ./samples { Sample }
import ./units { Quantity }
import ./watch { Watch }

// Whether the screen shows the tunnel as it is now. It's `listening` once the lines that were
// in the log at the start have been read, since they may be of any age.
pub type Link = live | catching_up | listening | silent(Duration) | broken(Text)

// What the list of points shows.
pub type Listing = force | drag | net

// The net is of neither.
pub table quantity_of(listing: Listing) -> Quantity? {
  :force => :force
  :drag  => :drag
  :net   => none
}

pub data App {
  watch: Watch,
  history: History = History.new(),
  link: Link = :live,
  save_problem: Text? = none,
  // A row of the table. The row after the last point is where the next will appear. Only keys move
  // the selection, so a point that arrives can't take a key that was meant for another.
  selected: Size = 0,
  listing: Listing = :force,
}

pub fn App.new(take monitor: Watch) -> App {
  var app = App { watch: monitor }
  app.select_pending(from: 0)
  app
}

pub fn App.points(self) -> [Point] { @watch.results.points }

pub fn App.follow(edit self, sample: Sample) {
  claim @selected == old @selected
  claim identical(@watch.followed, (old @watch).followed + [sample])

  @watch.follow(sample)
  @history.add(sample, @watch.setup)
}

pub fn App.decide(edit self, status: Status) {
  claim @points().size == (old self).points().size
  claim every i, was in (old self).points() {
    @points()[i] == if i == old @selected { Point { ..was, status } } else { was }
  }

  if @selected >= @points().size { return }
  @watch.decide(@selected, status)
  if status is not :pending { @select_pending(from: @selected) }
}

pub fn App.toggle_baseline(edit self) {
  claim @points().size == (old self).points().size
  claim every i, was in (old self).points() {
    @points()[i]
      == if i == old @selected { Point { ..was, is_baseline: not was.is_baseline } } else { was }
  }

  if @selected < @points().size { @watch.toggle_baseline(@selected) }
}

// Until the log has been read to its end, the hold that's under way may be from long ago.
pub fn App.measure_again(edit self) {
  if @link is not :catching_up { @watch.measure_again() }
}

pub fn App.step_listing(edit self) {
  if not @watch.setup.watches(:drag) { return }
  @listing = match @listing {
    :force => :drag
    :drag if @watch.setup.exchange is not none => :net
    :drag | :net => :force
  }
}

fn App.select_pending(edit self, from: Size) {
  require from <= @points().size

  rest = @points()[from..]
  @selected = from + (rest.find_where(point => point.status is :pending) else rest.size)
}
