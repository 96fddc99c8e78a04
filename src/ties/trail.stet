// Where the lookahead is, and where it has been. It has a path of nodes, each of which is waiting
// for the next. The last stretch of the path may be a trial, which can be called off as a whole.

import ./search { Visit }

// A node that's only been entered in a trial may be entered once more, outside any. So none is
// entered more than twice, however many trials fail.
type Progress = unseen | tried | seen

// `progress` has an item for each node. `trials` has the size that the path had as each one began.
pub type Trail {
  progress: List<Progress>,
  pub readonly path: List<Visit> = [],
  trials: List<Size> = [],
}
  claim every j, size in @trials {
    0 < size < @path.size and every i in 0..j { @trials[i] < size }
  }

pub fn Trail.new(node_count: Size) -> Trail {
  Trail { progress: List.filled(node_count, Progress.unseen) }
}

pub fn Trail.is_in_trial(self) -> Bool { not @trials.is_empty() }

pub fn Trail.is_unseen(self, node: u32) -> Bool {
  proved require node < @node_count()

  @progress[node] is :unseen
}

pub fn Trail.can_enter(self, node: u32) -> Bool {
  proved require node < @node_count()

  @is_unseen(node) or (@progress[node] is :tried and not @is_in_trial())
}

pub fn Trail.enter(edit self, node: u32) {
  proved require node < @node_count()

  @progress[node] = if @is_in_trial() { :tried } else { :seen }
  @path.push(Visit { node, edges_done: 0 })
}

// Counts an edge of the path's last node as done, and enters the node that it leads to if it can.
pub fn Trail.follow_edge(edit self, to: u32) {
  proved require to < @node_count()
  require @path.size > 0, @path[@path.size - 1].edges_done < 1 << 48

  @path[@path.size - 1].edges_done += 1
  if @can_enter(to) { @enter(to) }
}

// Leaves the path's last node. If a trial began with that node, the trial has succeeded.
pub fn Trail.leave(edit self) {
  _ = @path.pop()
  if @trials.last() == @path.size { _ = @trials.pop() }
}

pub fn Trail.begin_trial(edit self, node: u32) {
  proved require node < @node_count(), not @path.is_empty()

  @trials.push(@path.size)
  @progress[node] = :tried
  @path.push(Visit { node, edges_done: 0 })
}

// Goes back to the node that began the latest trial.
pub fn Trail.call_off_trial(edit self) {
  proved require @is_in_trial()

  @path.truncate(@trials.pop() else never)
}

pub spec fn Trail.node_count(self) -> Int { @progress.size }

// Entering a node lowers this, which is why the lookahead ends.
pub spec fn Trail.entries_left(self) -> Int {
  2 * @progress.count(given => given == :unseen) + @progress.count(given => given == :tried)
}
