// The analysis under the user's cuts, and how much they free.
import ./analysis { Analysis }
import ./meaning { is_alive, is_freed, retained_count, retained_size }
import ./snapshot { Link, ObjectId, Snapshot, program }

// The large parts are frozen because the state is copied at each key. Of the file's own analysis,
// only what's needed for the comparison is kept.
pub type Trial {
  pub readonly analysis: Frozen<Analysis>,
  pub readonly file: ProofOnly<Snapshot>,
  was_reachable: Frozen<List<Bool>>,
  size_before: Int,
  count_before: Int,
}
  claim @file.cuts.is_empty()
  claim @analysis.heap.objects == @file.objects and @analysis.heap.type_names == @file.type_names
  claim @was_reachable.size == @file.objects.size
  claim every id, was_reachable in @was_reachable { was_reachable == is_alive(@file, id) }
  claim @size_before == retained_size(@file, program)
  claim @count_before == retained_count(@file, program)

pub fn Trial.of(take file: Snapshot) -> Trial {
  require file.cuts.is_empty()
  claim identical(result.file, old file) and result.analysis.heap.cuts.is_empty()

  analysis = Analysis.of(file)
  Trial {
    file: proof_only(analysis.heap),
    was_reachable: Frozen.of(
      List.filled_by(analysis.heap.objects.size, id => analysis.is_reachable(id))
    ),
    size_before: analysis.retained(program),
    count_before: analysis.retained_count(program),
    analysis: Frozen.of(analysis),
  }
}

// Cuts this reference, or restores it if it's cut already.
pub fn Trial.toggle(edit self, link: Link) {
  spec cuts = old @analysis.heap.cuts
  claim identical(@file, old @file)
  claim @analysis.heap.cuts
    == if cuts.has(link) { cuts.filter(cut => cut != link) } else { cuts + [link] }

  heap = @analysis.heap
  changed = if heap.is_cut(link) { heap.restoring(link) } else { heap.cutting(link) }
  @analysis = Frozen.of(Analysis.of(changed))
}

pub fn Trial.frees(self, id: ObjectId) -> Bool {
  require id < @analysis.heap.objects.size
  claim result == is_freed(@file, @analysis.heap, id)

  @was_reachable[id] and not @analysis.is_reachable(id)
}

pub fn Trial.freed_size(self) -> Int {
  claim result == meaning.freed_size(@file, @analysis.heap)

  proof meaning.cuts_only_free(@file, @analysis.heap)
  @size_before - @analysis.retained(program)
}

pub fn Trial.freed_count(self) -> Int {
  claim result == meaning.freed_count(@file, @analysis.heap)

  proof meaning.cuts_only_free(@file, @analysis.heap)
  @count_before - @analysis.retained_count(program)
}

// So the figures are the file's again, in whatever order the cuts were made and restored.
pub proof fn restoring_every_cut_gives_the_file(trial: Trial) {
  require trial.analysis.heap.cuts.is_empty()
  claim meaning.lacks_what_is_cut(trial.analysis.heap, trial.file)
}
