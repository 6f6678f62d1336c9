import ./activity { Event }

// Reads events such as "Ana edit plan, Ben edit budget".
pub fn events_of(text: Str) -> List<Event> {
  text.split(',').map(entry => {
    [actor, action, object] = entry.words().list() else panic("an event has three words")
    Event { actor, action, object }
  })
}
