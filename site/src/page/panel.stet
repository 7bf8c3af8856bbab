// The panel beside the room, and the notices that pop up over it.
import widgets/toasts
import ../draw/palette
import ../party/party { Party }
import ../rules/ids { StoryId, guest_count }
import ./chimes
import ./lenses
import ./report { Report, StoryLine, din_word }

// The gauges' graphs have a point for every other second, over this many points.
const graph_points = 90

var latest: Report? = none
var history: List<Report> = []
var last_graphed = 0.0
var arrivals: Size = 0
var last_toast: Text? = none
var last_cab: Text? = none

pub fn refresh(party: Party) {
  fresh = report.of(party)
  if replace(edit @latest, fresh) is some(before) { chimes.mark_learning(before, fresh) }
  if party.time - @last_graphed >= 2.0 {
    @last_graphed = party.time
    @history.push(fresh)
    if @history.size > graph_points { _ = @history.remove(0) }
  }

  for news in report.arrival_news(party, @arrivals) { toasts.show(news) }
  @arrivals = party.doors.arrivals
  announce(edit @last_toast, report.toast_news(party))
  announce(edit @last_cab, report.cab_news(party))
}

fn announce(edit last: Text?, news: Text?) {
  if news != last and news is some(text) { toasts.show(text) }
  last = news
}

pub view Gauges() {
  shown = @latest else return

  <dl class="gauges">
    <Gauge label="Good cheer" reading="{shown.cheer}%" levels={@history.map(past => past.cheer)}/>
    <Gauge label="Noise" reading={din_word(shown.din)} levels={@history.map(past => past.din)}/>
  </dl>
}

view Gauge(label: Str, reading: Str, levels: [Int]) {
  <div>
    <dt>{label}</dt>
    <dd>
      {reading}
      <svg viewBox="0 0 {graph_points} 100" preserveAspectRatio="none" aria-hidden="true">
        for place, level in levels key place {
          <rect x={graph_points - levels.size + place} y={100 - level} width="1" height={level}/>
        }
      </svg>
    </dd>
  </div>
}

pub view Stories() {
  shown = @latest else return

  <section class="stories">
    <h2>"Stories going around" <small>"known by"</small></h2>
    <ul>
      for line in shown.stories {
        <li><Story line={line}/></li>
      }
    </ul>
  </section>
}

view Story(line: StoryLine) {
  <button
    class="plain"
    aria-label="Show who knows {line.title}"
    aria-pressed={lenses.story == line.mark}
    on.click={lenses.toggle_story(line.mark)}
  >
    <Swatch story={line.story}/>
    <span class="title">{line.title}</span>
    <span class="number">{line.known_by}</span>
    <Swatch story={line.story} class="reach" style.width="{line.known_by * 100 / guest_count}%"/>
  </button>
}

pub view Swatch(story: StoryId, ...i) {
  hex = palette.story_hexes[story]
  <i
    class="swatch"
    style.background-color="rgb({hex >> 16} {(hex >> 8) & 255} {hex & 255})"
    ...
  ></i>
}

pub view Tally() {
  shown = @latest else return

  <p class="tally">
    <span>"{guest_count} guests, {shown.circles} circles"</span>
    <span>"{shown.served} snacks served = {shown.held} held + {shown.eaten} eaten"</span>
  </p>
}
