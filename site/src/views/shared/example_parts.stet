// The parts that a conversation's lists of examples and the study's both have.
import widgets/tabs
import ../../rules/context { Context }
import ../../rules/tally { Example }
import ../../state/choice { Listing, choice }

pub const nothing_counted = "Tagged words will be listed here."

// A tab for the counted examples and one for the uncertain. `children` is the list that's chosen.
pub view ExamplesPanel<Cell: Equal + Owned + Copy>(
  id: HtmlName,
  label: Str,
  chosen: choice<Cell>,
  count_name: Str,
  counted: Size,
  uncertain: Size,
  children: view(),
) {
  <section class="panel" aria-label={label}>
    <header>
      <h2>"Examples"</h2>
      <tabs.Tabs
        id={id}
        aria-label="Examples"
        items={Listing.all}
        selected={chosen.listing}
        on.select={chosen.show_listing(value)}
      >
        view label(listing) {
          match listing {
            :counted if chosen.variables.is_empty() => "Counted (0)"
            :counted => "{count_name} ({counted})"
            :uncertain => "Uncertain ({uncertain})"
          }
        }
      </tabs.Tabs>
    </header>
    <tabs.Panel id={id} class="panel-body">children()</tabs.Panel>
  </section>
}

pub view InContext(context: Context) {
  <div class="context">
    <span class="before"><span>{context.before}</span></span>
    <mark>{context.word}</mark>
    <span class="after">{context.after}</span>
  </div>
}

// An example's tag, without its braces.
pub fn tag_text(example: Example) -> Text { example.tag.typed().trim_chars(ascii_set("\{}")) }

pub view TaggedAs(text: Str) { <span class="tag">{text}</span> }
