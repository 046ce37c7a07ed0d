// Folds the threads of a dump into groups that have the same stack.
import ./dump { Dump, Stack, ThreadId }

pub type Groups = Map<Stack, Set<ThreadId>>

pub fn group_by_stack(dump: Dump) -> Groups {
  // Every thread is in exactly one group: the one for its stack.
  claim every id, thread in dump.threads {
    result.get(thread.stack()) is some(members) and members.has(id)
  }

  claim every stack, members in result {
    every id in members {
      dump.threads.get(id) is some(thread) and thread.stack() == stack
    }
  }

  // No group is empty.
  claim every _, members in result { not members.is_empty() }

  var groups: Groups = Map()
  for id, thread in dump.threads { groups.get_or_insert(thread.stack(), Set()).add(id) }
  groups
}
