// What has changed, and what each caller has been told of it. A wait compares version numbers, and
// doesn't listen for events, so it makes no difference whether a change came before it or during
// it.

pub type Topic = queue | player | shuffle

// The version goes up by one with each change.
pub type ChangeLog { pub readonly version: Size = 0, last_changes: Map<Topic, Size> = Map() }
  claim every _, changed_at in @last_changes { changed_at <= @version }

pub fn new_log() -> ChangeLog { ChangeLog {} }

// The version that last changed this topic, or 0 if none has.
pub fn ChangeLog.changed_at(self, topic: Topic) -> Size { @last_changes.get(topic) else 0 }

pub fn ChangeLog.record(edit self, topics: [Topic]) {
  claim @version >= old @version
  claim every topic: Topic {
    if topics.has(topic) {
      @changed_at(topic) > old @version
    } else {
      @changed_at(topic) == (old self).changed_at(topic)
    }
  }

  if topics.is_empty() { return }
  @version += 1
  for topic in topics { @last_changes[topic] = @version }
}

// The version of each topic that one caller knows about.
pub type Watcher { greeted_at: Size, seen: Map<Topic, Size> = Map() }

pub fn new_watcher(version: Size) -> Watcher {
  claim every topic: Topic { result.seen_at(topic) == version }

  Watcher { greeted_at: version }
}

fn Watcher.seen_at(self, topic: Topic) -> Size { @seen.get(topic) else @greeted_at }

// Returns those of the topics that have changed since the caller last heard of them.
pub fn Watcher.news(self, log: ChangeLog, topics: [Topic]) -> List<Topic> {
  claim every topic: Topic {
    result.has(topic) == (topics.has(topic) and log.changed_at(topic) > @seen_at(topic))
  }

  topics.filter(topic => log.changed_at(topic) > @seen_at(topic))
}

// Returns the news, and counts it as told.
pub fn Watcher.take_news(edit self, log: ChangeLog, topics: [Topic]) -> List<Topic> {
  claim result == (old self).news(log, topics)

  // A change is never counted as told unless it's in the result.
  claim every topic: Topic {
    @seen_at(topic) == if result.has(topic) { log.version } else { (old self).seen_at(topic) }
  }

  news = @news(log, topics)
  @set_seen(news, log.version)
  news
}

pub fn Watcher.set_seen(edit self, topics: [Topic], version: Size) {
  claim every topic: Topic {
    @seen_at(topic) == if topics.has(topic) { version } else { (old self).seen_at(topic) }
  }

  for topic in topics { @seen[topic] = version }
}
