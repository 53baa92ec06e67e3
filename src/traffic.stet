// What goes on the air with a check, and is saved in a log.
import ./ack { Ack }
import ./message { Message }

pub type Transmission = message(Message) | ack(Ack)

// Both lists are in arrival order.
pub data Traffic { messages: List<Message> = [], acks: List<Ack> = [] }

pub fn Traffic.add(edit self, take transmission: Transmission) {
  match take transmission {
    :message(message) => @messages.push(message)
    :ack(ack) => @acks.push(ack)
  }
}

pub fn Traffic.extend(edit self, later: Traffic) {
  @messages.extend(later.messages)
  @acks.extend(later.acks)
}

pub fn Traffic.count(self) -> Int { @messages.size + @acks.size }
