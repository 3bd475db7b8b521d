// Counts on the GPU in a way that the prover can follow, which it can't for `Buffer.count`. Each
// thread counts one batch, and then one thread adds up the batches.
import gpu

const batch_size = 256

pub fn count<T: Plain>(entries: gpu.Buffer<T>, is_counted: fn(T) -> Bool) -> gpu.Value<u32> {
  require entries.size <= u32.max_value()
  claim result.get() == entries.items().count(is_counted)

  batches = gpu.Buffer.filled_by(entries.size.ceil_div(batch_size), batch => {
    count_batch(entries.items(), is_counted, batch)
  })

  proof batches_add_up(entries.items(), is_counted, batches.items(), batches.size)
  gpu.Value.made_by(() => add_up(batches.items()))
}

fn count_batch<T>(entries: [T], is_counted: fn(T) -> Bool, batch: Size) -> u32 {
  from = batch * batch_size
  u32(entries[from..min(from + batch_size, entries.size)].count(is_counted))
}

fn add_up(counts: [u32]) -> u32 {
  claim if counts.sum(n => Int(n)) <= u32.max_value() { result == counts.sum(n => Int(n)) }

  var total: u32 = 0
  for n in counts { total = total +% n }

  total
}

proof fn batches_add_up<T>(entries: [T], is_counted: fn(T) -> Bool, batches: [u32], done: Size) {
  require done <= batches.size == entries.size.ceil_div(batch_size)
  require every batch, n in batches { n == count_batch(entries, is_counted, batch) }
  decreases done
  claim batches[..done].sum(n => Int(n))
    == entries[..min(done * batch_size, entries.size)].count(is_counted)

  if done > 0 { batches_add_up(entries, is_counted, batches, done - 1) }
}
