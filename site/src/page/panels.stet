// The title, the day, the wind and the colony's figures, in the corners of the window.
import icons { Icon }
import ../art/camera { tilt }
import ../life/calendar { days }
import ../rules/bird { feeling_at, most_warmth }
import ./chart { Chart }
import ./controls
import ./report { Portrait, Report, describe, kilograms }

pub view Masthead(news: Report) {
  way = news.wind.downwind()
  degrees = F64((way.y * tilt).atan2(way.x).to_degrees()).round()

  <header class="masthead">
    <div>
      <h1>"One Coat for Everyone"</h1>
      <p class="date">
        <span class="day">"Day {news.day} of {days}"</span>
        <span class="kind">{news.kind.label}</span>
      </p>
    </div>
    <div class="wind glass">
      <span class="vane" style.rotate="{degrees}deg"><Icon name={icons.arrow_right}/></span>
      <p><b>{news.wind_force()}</b> <small>{news.wind_origin()}</small></p>
    </div>
  </header>
}

pub view Tally(news: Report) {
  <section class="tally glass" aria-label="The colony">
    <dl>
      <Row label="In the huddle" figure={news.standing.with_commas()}/>
      <Row label="Walking around" figure={news.walking.with_commas()}/>
      <Row label="Too hot" figure={news.overheated.with_commas()}/>
      if news.left_alone is none {
        if news.toll.spent > 0 {
          <Row label="Out of fat" figure={news.toll.spent.with_commas()}/>
        }
        <Row label="Average fat" figure={kilograms(news.toll.mean_fat)}/>
      }
      <Row label="A lone bird's fat" figure={news.loners_fate()}/>
    </dl>
    if news.left_alone is some(alone) {
      <Comparison>
        <Pair
          label="Out of fat"
          yours={news.toll.spent.with_commas()}
          alone={alone.spent.with_commas()}
        />
        <Pair
          label="Average fat"
          yours={kilograms(news.toll.mean_fat)}
          alone={kilograms(alone.mean_fat)}
        />
      </Comparison>
    }
  </section>
}

pub view Father(portrait: Portrait) {
  father = portrait.father

  <section class="father glass" aria-label="The bird that you're following">
    <h2>"Father {portrait.number.with_commas()}"</h2>
    <p class="doing">{describe(father.doing)}</p>
    <div class="thermometer"><span style.left="{father.warmth * 100 / most_warmth}%"></span></div>
    <dl>
      <Row label="Feeling" figure={feeling_at(father.warmth).name}/>
      <Row label="Fat" figure={kilograms(father.fat)}/>
      <Row label="On his feet" figure="egg {portrait.egg_number.with_commas()}"/>
    </dl>
    <button class="small" on.click={controls.ask(:show_huddle)}>"Back to the huddle"</button>
  </section>
}

pub view Spring(news: Report) {
  <section class="spring glass" role="status">
    <h2>"The sun is back"</h2>
    <p class="verdict">{news.verdict()}</p>
    <p>{news.hatched()}</p>
    if news.left_alone is some(alone) {
      <Comparison>
        <Pair
          label="Eggs hatched"
          yours={news.toll.living.with_commas()}
          alone={alone.living.with_commas()}
        />
        <Pair
          label="Average fat"
          yours={kilograms(news.toll.mean_fat)}
          alone={kilograms(alone.mean_fat)}
        />
      </Comparison>
    } else {
      <dl><Row label="Average fat" figure={kilograms(news.toll.mean_fat)}/></dl>
    }
    <Chart news={news}/>
    <footer>
      <button on.click={controls.ask(:try_again)}>"Try this winter again"</button>
      <button class="primary" on.click={controls.ask(:begin_again)}>"Begin another winter"</button>
    </footer>
  </section>
}

view Row(label: Str, figure: Str) {
  <div><dt>{label}</dt><dd>{figure}</dd></div>
}

view Comparison(children: view()) {
  <table class="comparison">
    <thead><tr><td></td><th scope="col">"Yours"</th><th scope="col">"Left alone"</th></tr></thead>
    <tbody>children()</tbody>
  </table>
}

view Pair(label: Str, yours: Str, alone: Str) {
  <tr><th scope="row">{label}</th><td>{yours}</td><td>{alone}</td></tr>
}
