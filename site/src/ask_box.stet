// What colleagues have asked the reader to try.
import ../../share/settings { Lists }
import ../../src/asks { ShownAsk }
import ./chips { Chips }

pub view AskBox(asked: List<ShownAsk>, lists: Lists, on.accept: ShownAsk) {
  <section class="card stack asks">
    <h2>"Colleagues have asked you"</h2>
    <ul class="trials">
      for ask in asked {
        <AskRow ask={ask} lists={lists} on.accept={on.accept(ask)}/>
      }
    </ul>
  </section>
}

view AskRow(ask: ShownAsk, lists: Lists, on.accept) {
  live trial = "#{ask.number} on {lists.describe(ask.setup.ids())}"

  <li class="ask">
    <div class="to-try">
      <a href="/faults/{ask.number}">
        <span class="fault-number">"#{ask.number} "</span>{ask.title}
      </a>
      <small class="muted">"Asked by {ask.asker}"</small>
      <p class="row">"On your" <Chips lists={lists} ids={ask.setup.ids()}/></p>
    </div>
    <div class="row">
      <button aria-label="Try {@trial}" on.click={on.accept()}>"Try it"</button>
      <button
        class="ghost"
        aria-label="Decline {@trial}"
        on.click={await Server.asks.decline(ask.id)}
      >
        "Decline"
      </button>
    </div>
  </li>
}
