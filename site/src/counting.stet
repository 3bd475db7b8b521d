// Counts on the GPU in a way that the prover can follow, which it can't for `Buffer.count`. Each
// thread counts one batch, and then one thread adds up the batches.
import gpu

const batch_size = 256

// How many of the entries are empty, or how many aren't.
pub fn count(entries: gpu.Buffer<u32?>, are_empty: Bool) -> gpu.Value<u32> {
  require entries.size <= u32.max_value()
  claim result.get() == entries.items().count(entry => (entry is none) == are_empty)

  batches = gpu.Buffer.filled_by(entries.size.ceil_div(batch_size), batch => {
    count_batch(entries.items(), are_empty, batch)
  })

  proof batches_add_up(entries.items(), are_empty, batches.items(), batches.size)
  gpu.Value.made_by(() => add_up(batches.items()))
}

fn count_batch(entries: [u32?], are_empty: Bool, batch: Size) -> u32 {
  from = batch * batch_size
  u32(
    entries[from..min(from + batch_size, entries.size)].count(entry => (entry is none) == are_empty)
  )
}

fn add_up(counts: [u32]) -> u32 {
  claim if counts.sum(n => Int(n)) <= u32.max_value() { result == counts.sum(n => Int(n)) }

  var total: u32 = 0
  for n in counts { total = total +% n }

  total
}

proof fn batches_add_up(entries: [u32?], are_empty: Bool, batches: [u32], done: Size) {
  require done <= batches.size == entries.size.ceil_div(batch_size)
  require every batch, n in batches { n == count_batch(entries, are_empty, batch) }
  decreases done
  claim batches[..done].sum(n => Int(n))
    == entries[..min(done * batch_size, entries.size)].count(entry => (entry is none) == are_empty)

  if done > 0 { batches_add_up(entries, are_empty, batches, done - 1) }
}
