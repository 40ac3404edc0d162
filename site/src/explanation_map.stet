// Every possible explanation as a square in a grid, like a logic puzzle's. Browsers and devices are
// the rows, devices and languages are the columns, and a setting or a group by itself is under
// "Alone". Everywhere is in the corner, where "Alone" meets "Alone".
import ../../share/explanations { Explanation, Part, everywhere }
import ../../share/settings { Kind, Lists }
import ../../src/fault_page { FaultPage }
import ./chips { GroupChip }

// The heading of a row or a column.
data Heading { key part: Part, kind: Kind, name: Text }

pub view ExplanationMap(page: FaultPage) {
  live lists = page.lists
  live columns = headings(@lists, :device) + headings(@lists, :language)
  live rows = headings(@lists, :browser) + headings(@lists, :device)
  live ruled_out_by = reply_numbers(page)

  <section class="card stack history">
    <h2>"The whole picture"</h2>
    <div class="map-scroller" tabindex="0" role="group" aria-label="Map of explanations">
      <table class="map">
        <thead>
          <tr>
            <td></td>
            <th scope="col"><span>"Alone"</span></th>
            for column in @columns {
              <th
                scope="col"
                class="kind-{column.kind.name}"
                class.group={column.part is :group(_)}
              >
                <span>{column.name}</span>
              </th>
            }
          </tr>
        </thead>
        <tbody>
          for row in @rows {
            <tr>
              <th scope="row" class="kind-{row.kind.name}" class.group={row.part is :group(_)}>
                <span>{row.name}</span>
              </th>
              <Square lists={@lists} explanation={made_of([row])} ruled_out_by={@ruled_out_by}/>
              for column in @columns {
                if column.kind == row.kind {
                  <td></td>
                } else {
                  <Square
                    lists={@lists}
                    explanation={made_of([row, column])}
                    ruled_out_by={@ruled_out_by}
                  />
                }
              }
            </tr>
          }
          <tr>
            <th scope="row">"Alone"</th>
            <Square lists={@lists} explanation={everywhere} ruled_out_by={@ruled_out_by}/>
            for column in @columns {
              if column.kind is :device {
                <td></td>
              } else {
                <Square
                  lists={@lists}
                  explanation={made_of([column])}
                  ruled_out_by={@ruled_out_by}
                />
              }
            }
          </tr>
        </tbody>
      </table>
    </div>
    <p class="muted">
      "Each square is one explanation, and the bottom left one is Everywhere. A filled one still fits, and a number is the reply that first ruled it out."
    </p>
    if not @lists.groups.is_empty() {
      <p class="chips map-groups">
        <span class="muted">"Press a group to see its settings:"</span>
        for group in @lists.groups { <GroupChip lists={@lists} id={group.id}/> }
      </p>
    }
  </section>
}

view Square(lists: Lists, explanation: Explanation, ruled_out_by: Map<Explanation, Int>) {
  name = explanation.describe(lists)

  if ruled_out_by.get(explanation) is some(number) {
    <td class="square" data-tip="Reply {number} ruled out {name}">"{number}"</td>
  } else {
    <td class="square fits" data-tip="{name} still fits">
      <span class="sr-only">"{name} fits"</span>
    </td>
  }
}

// Replies are numbered from 1, as they are in the log.
fn reply_numbers(page: FaultPage) -> Map<Explanation, Int> {
  var numbers = Map<Explanation, Int>()
  for position, reply in page.replies {
    for explanation in reply.ruled_out { numbers[explanation] = position + 1 }
  }

  numbers
}

fn headings(lists: Lists, kind: Kind) -> List<Heading> {
  explanations.parts_of(lists, kind).map(part => Heading { part, kind, name: part.describe(lists) })
}

fn made_of(crossed: [Heading]) -> Explanation {
  Explanation {
    browser: crossed.first_where(it => it.kind is :browser)?.part,
    device: crossed.first_where(it => it.kind is :device)?.part,
    language: crossed.first_where(it => it.kind is :language)?.part,
  }
}
