// Copies of a script's values, for the host to read.

import ./descriptors { DescriptorId, Descriptors }
import ./word { to_float }

// A record's parts are its fields, in order, and a vector's are its items.
pub type Value = int(Int) | float(F64) | bool(Bool) | parts(List<Value>)

// Reads the value that begins at the start of `words`.
// allow(may-not-terminate): a descriptor's parts were made before it, so none contains itself.
pub fn decode(descriptors: Descriptors, id: DescriptorId, words: [Int]) -> Value {
  descriptor = descriptors.get(id)
  match descriptor.shape {
    :int => :int(words[0])
    :float => :float(to_float(words[0]))
    :bool => :bool(words[0] != 0)
    :vector(item, length) => {
      stride = descriptors.get(item).size
      :parts(List.filled_by(length, at => decode(descriptors, item, words[at * stride..])))
    }
    :record(_, _) => {
      :parts(
        descriptor.fields.map(field => decode(descriptors, field.descriptor, words[field.offset..]))
      )
    }
  }
}
