// The newest links, or how to begin if there are none.
import widgets/dialog
import widgets/relative_time { RelativeTime }
import ../../src/overview { Overview, RecentLink }
import ../../src/sample
import ./addresses { link_address }
import ./link_parts { StatusBadge }
import ./notation { EquationView }

pub view OverviewView(shown: Overview) {
  if shown.recent.is_empty() {
    <FirstSteps may_load_sample={shown.may_load_sample}/>
  } else {
    <section>
      <h2>"Recently recorded"</h2>
      <ul class="recent">
        for recent in shown.recent key (recent.quantity.id, recent.link.number) {
          <RecentCard recent={recent}/>
        }
      </ul>
    </section>
  }
}

view RecentCard(recent: RecentLink) {
  live link = recent.link

  <li>
    <a class="card stack" href={link_address(recent.quantity.id, @link.number)}>
      <span class="row">
        <strong>{recent.quantity.name}</strong>
        <span class="end"><StatusBadge status={@link.status}/></span>
      </span>
      <EquationView equation={@link.equation}/>
      <small class="muted">
        "{@link.author}, " <RelativeTime at={@link.recorded_at} is_past={true}/>
      </small>
    </a>
  </li>
}

const sample_warning = "It adds ten textbooks and papers, with links in your name. One is wrong on purpose, so that there's a clash to settle. Links can be retired, but never deleted."

view FirstSteps(may_load_sample: Bool) {
  <section>
    <h2>"There are no links yet"</h2>
    <ol>
      <li>"Add two or more " <a href="/papers">"papers"</a> "."</li>
      <li>"Add a " <a href="/quantities">"quantity"</a> " that they define differently."</li>
      <li><a href="/record">"Record"</a> " the factor between them, and how you checked it."</li>
    </ol>
    if may_load_sample {
      <div>
        <button
          on.click={
            if await dialog.confirm("Load the sample?", detail: sample_warning, accept: "Load it") {
              await Server.sample.load()
            }
          }
        >
          "Try it with a sample"
        </button>
      </div>
    }
  </section>
}
