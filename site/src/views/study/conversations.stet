// The saved conversations, with a tick for each one that counts.
import icons { Icon }
import ../../rules/study as rules { Conversation }
import ../../state/study

pub view ConversationsPanel() {
  <section class="panel" aria-label="Conversations in the study">
    <header>
      <h2>"Conversations"</h2>
      <span class="summary">
        "{study.current.ticked.size} of {study.conversations.size} ticked"
      </span>
    </header>
    if study.conversations.is_empty() {
      <p class="empty">"No conversation is saved yet. The sample is saved once you edit it."</p>
    } else {
      <ul>
        for conversation in study.conversations { <Item conversation={conversation}/> }
      </ul>
    }
  </section>
}

view Item(conversation: Conversation) {
  problems = conversation.digest.problem_count

  <li>
    <label>
      <input
        type="checkbox"
        checked={study.selection.is_ticked(conversation.id)}
        on.change={study.set_ticked(conversation.id, checked)}
      />
      <span class="title">{conversation.title}</span>
    </label>
    <span class="to-fix" class.has-problems={problems > 0}>
      if problems == 0 {
        "Nothing to fix"
      } else {
        "{problems.with_noun("thing", "things")} to fix"
      }
    </span>
    if study.warnings.get(conversation.id) is some(warning) {
      <p class="repeat"><Icon name={icons.triangle_alert}/>{warning}</p>
    }
  </li>
}
