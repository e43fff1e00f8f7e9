// The words that claims use for what really happened. A history lists every connection. The program
// never keeps one, and the claims say how its sketches stand for it.
import ./calendar { Hour }
import ./logs { Connection }
import ./sketch { Hash }

// One connection, as a history has it.
pub data Listen { show: Text, hour: Hour, listener: Hash }

pub fn Listen.of(connection: Connection) -> Listen {
  Listen { show: connection.show, hour: connection.hour, listener: connection.listener }
}
