// The study's panels, and how they're arranged.
import ./conversations { ConversationsPanel }
import ../../state/study

pub view Study() {
  if study.unread > 0 {
    <p class="empty reading" role="status">
      "Reading the conversations, with {study.unread} to go…"
    </p>
  }
  <div class="layer" class.away={study.unread > 0}><ConversationsPanel/></div>
}
