// The ending's chart of average fat, day by day.
import ../life/calendar { days }
import ./report { Report }

const a_kilogram = 1_000_000

// The chart's units are days across, and kilograms down from its top. It covers whole kilograms,
// from `low` to `high`.
data Scale { first_day: Int, low: Int, high: Int }

fn Scale.of(news: Report) -> Scale {
  figures = news.toll.daily_fat + (news.left_alone?.daily_fat else [])
  low = (figures.min() else panic("a winter begins with a figure")) / a_kilogram
  high = (figures.max() else panic("a winter begins with a figure")) / a_kilogram + 1
  Scale { first_day: news.first_day, low, high }
}

fn Scale.line(self, daily_fat: [Int]) -> Text {
  List
    .filled_by(
      daily_fat.size,
      k => "{k},{(F64(@high * a_kilogram - daily_fat[k]) / 1e6).to_fixed(2)}",
    )
    .join(" ")
}

pub view Chart(news: Report) {
  scale = Scale.of(news)
  height = scale.high - scale.low
  storms = news.storms.filter(storm => storm.last_day >= scale.first_day)

  <figure class="chart">
    <div class="kilograms"><span>"{scale.high} kg"</span><span>"{scale.low} kg"</span></div>
    <svg
      viewBox="0 0 {days + 1 - scale.first_day} {height}"
      preserveAspectRatio="none"
      role="img"
      aria-label="Average fat, day by day"
    >
      for storm in storms key storm.first_day {
        from = max(storm.first_day, scale.first_day)
        <rect x={from - scale.first_day} width={storm.last_day + 1 - from} height={height}/>
      }
      <polyline class="left-alone" points={scale.line((news.left_alone else news.toll).daily_fat)}/>
      if news.left_alone is not none {
        <polyline class="yours" points={scale.line(news.toll.daily_fat)}/>
      }
    </svg>
    <div class="days">
      <span>"Day {scale.first_day}"</span><span>"Average fat"</span><span>"Day {days}"</span>
    </div>
    <figcaption>
      if news.left_alone is not none { <span class="yours">"Your winter"</span> }
      <span class="left-alone">"Left alone"</span>
      if not storms.is_empty() { <span class="storms">"Storms"</span> }
    </figcaption>
  </figure>
}
