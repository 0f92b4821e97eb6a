// A bytecode machine that keeps vectors and nested records directly in its frames and arrays, and
// runs generic functions through layout descriptors.

pub module

import ./errors { Invalid }
import ./script { Record, Type }
import ./src/catalog { Catalog }
import ./src/descriptors { Descriptors }

pub type Descriptor = descriptors.Descriptor
pub type DescriptorId = descriptors.DescriptorId
pub type FieldLayout = descriptors.FieldLayout
pub type Shape = descriptors.Shape

pub type Machine { catalog: Catalog, descriptors: Descriptors }

pub fn Machine.new() -> Machine {
  Machine { catalog: Catalog.new(), descriptors: Descriptors.new() }
}

pub fn Machine.define_record(edit self, record: Record) fails Invalid {
  @catalog.add_record(record) catch mistake { fail Invalid { subject: record.name, mistake } }
}

// Returns the id of a type's descriptor, which is the same each time that it's asked for.
pub fn Machine.describe(edit self, type: Type) -> DescriptorId fails Invalid {
  @catalog.check_type(type, []) catch mistake { fail Invalid { subject: "{type}", mistake } }
  @descriptors.describe(@catalog, type, Map()) catch _ {
    fail Invalid { subject: "{type}", mistake: :too_large }
  }
}

// The id has to come from this machine.
pub fn Machine.descriptor(self, id: DescriptorId) -> read Descriptor { @descriptors.get(id) }

pub fn Machine.descriptor_count(self) -> Size { @descriptors.count() }
