// Why a message was refused.

pub type Refusal =
  | repeated    // It's the one that this side last replied to, again. Nothing has changed.
  | damaged     // It was altered on the way, or isn't the next one. Nothing has changed.
  | invalid     // It arrived intact, but breaks the protocol. The exchange can't go on.
  | ended       // The exchange had already finished, or met an invalid message.
  | mismatched  // It opens a sync in a role that doesn't pair with this one. Nothing has changed.

Refusal is Shown {
  fn text(self) -> LogLine {
    match self {
      :repeated => "the message has already been received"
      :damaged => "the message is damaged, or isn't the next one in this exchange"
      :invalid => "the message breaks the protocol"
      :ended => "the exchange has ended"
      :mismatched => "the other side's role doesn't pair with this side's"
    }
  }
}
