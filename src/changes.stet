// What has changed, and what each caller has been told of it. A wait compares version numbers, and
// doesn't listen for events, so it makes no difference whether a change came before it or during
// it.
import ./refusal { Refusal }

pub type Topic = queue | player | shuffle

// The version goes up by one with each change.
pub type ChangeLog { pub readonly version: Size, last_changes: Map<Topic, Size> }
  claim every _, changed_at in @last_changes { changed_at <= @version }
  claim every topic: Topic { @last_changes.has(topic) }
  claim every method { @follows(old self) }

// Starting changes every topic, so it's news to a caller whose version is from an earlier run.
pub fn new_log(version: Size) -> ChangeLog {
  claim result.version == version
  claim every topic: Topic { result.changed_at(topic) == version }

  ChangeLog { version, last_changes: Map.of(Topic.all, topic => (topic, version)) }
}

// The version that last changed this topic.
pub fn ChangeLog.changed_at(self, topic: Topic) -> Size {
  @last_changes.get(topic) else panic("a log starts with every topic")
}

pub fn ChangeLog.record(edit self, topics: [Topic]) {
  claim @version >= old @version
  claim every topic: Topic {
    if topics.has(topic) {
      @changed_at(topic) > old @version
    } else {
      @changed_at(topic) == (old self).changed_at(topic)
    }
  }

  if topics.is_empty() { return }
  @version += 1
  for topic in topics { @last_changes[topic] = @version }
}

// Whether `earlier` could have become this log: whatever has changed since then has a newer
// version.
pub spec fn ChangeLog.follows(self, earlier: ChangeLog) -> Bool {
  @version >= earlier.version and every topic: Topic {
    @changed_at(topic) == earlier.changed_at(topic) or @changed_at(topic) > earlier.version
  }
}

// So what holds across one change holds across any number of them.
pub proof fn follows_is_transitive(first: ChangeLog, second: ChangeLog, third: ChangeLog) {
  require second.follows(first), third.follows(second)
  claim third.follows(first)
}

// A wait's reply. The caller now knows of every change up to `version` in the topics that it named.
pub data News { topics: List<Topic>, version: Size }

// The version of each topic that one caller knows about.
pub type Watcher { greeted_at: Size, seen: Map<Topic, Size> = Map() }

pub fn new_watcher(version: Size) -> Watcher {
  claim every topic: Topic { result.seen_at(topic) == version }

  Watcher { greeted_at: version }
}

fn Watcher.seen_at(self, topic: Topic) -> Size { @seen.get(topic) else @greeted_at }

// Returns those of the topics that have changed since the caller last heard of them.
pub fn Watcher.news(self, log: ChangeLog, topics: [Topic]) -> List<Topic> {
  claim every topic: Topic {
    result.has(topic) == (topics.has(topic) and log.changed_at(topic) > @seen_at(topic))
  }

  topics.filter(topic => log.changed_at(topic) > @seen_at(topic))
}

// Returns the news, and counts it as told.
pub fn Watcher.take_news(edit self, log: ChangeLog, topics: [Topic]) -> News {
  claim result.topics == (old self).news(log, topics) and result.version == log.version

  // A change is never counted as told unless it's in the result.
  claim every topic: Topic {
    @seen_at(topic)
      == if result.topics.has(topic) { log.version } else { (old self).seen_at(topic) }
  }

  news = @news(log, topics)
  @set_seen(news, log.version)
  News { topics: news, version: log.version }
}

// Takes the caller's word that it knows these topics up to the version `since`, and no further.
pub fn Watcher.resume(edit self, log: ChangeLog, topics: [Topic], since: Size) fails Refusal {
  claim if since <= log.version { succeeds } else { fails :no_such_version }
  claim every topic: Topic {
    @seen_at(topic)
      == if succeeds and topics.has(topic) { since } else { (old self).seen_at(topic) }
  }

  if since > log.version { fail Refusal.no_such_version }
  @set_seen(topics, since)
}

fn Watcher.set_seen(edit self, topics: [Topic], version: Size) {
  claim every topic: Topic {
    @seen_at(topic) == if topics.has(topic) { version } else { (old self).seen_at(topic) }
  }

  for topic in topics { @seen[topic] = version }
}

// This is only here to be proved. A caller waits for some topics, reconnects at any later time, and
// passes its reply's version as `since`. That's accepted, and of the topics that both waits name,
// it's told of all that it would have been told by staying, and of nothing that it has heard.
pub fn reconnecting_loses_nothing(
  watcher: Watcher,
  topic: Topic,
  first_topics: [Topic],
  second_topics: [Topic],
  greeted_at: Size,
  at_reply: ChangeLog,
  at_resume: ChangeLog,
  later: ChangeLog,
) -> Bool {
  proved require first_topics.has(topic) and second_topics.has(topic)
  proved require at_resume.follows(at_reply) and later.follows(at_resume)
  claim succeeds and result

  var stayed = watcher, returned = new_watcher(greeted_at)
  reply = stayed.take_news(at_reply, first_topics)
  returned.resume(at_resume, second_topics, reply.version)

  is_told = returned.news(later, second_topics).has(topic)
  has_changed = later.changed_at(topic) != at_reply.changed_at(topic)
  is_told == has_changed and (is_told or not stayed.news(later, second_topics).has(topic))
}

// This is only here to be proved. A caller passes a version from before the server started, at any
// later time. That's accepted, and it's told of each topic that it names.
pub fn restarting_loses_nothing(
  topic: Topic,
  topics: [Topic],
  old_version: Size,
  first_version: Size,
  later: ChangeLog,
) -> Bool {
  proved require topics.has(topic) and old_version < first_version
  proved require later.follows(new_log(first_version))
  claim succeeds and result

  var returned = new_watcher(later.version)
  returned.resume(later, topics, old_version)
  returned.news(later, topics).has(topic)
}
