// A run of the message's bytes.
pub data Window { offset: Int, size: Int }

pub inline fn Window.end(self) -> Int { @offset + @size }
