// Calls legacy/bulletins.py. old_module.py answers the port.

// The Python module's reason for refusing its input.
pub data Rejected { reason: Text }

pub port OldModule {
  // A district that sent nothing has none.
  read_totals(text: Str) readonly -> Map<Text, Int?> fails Rejected
}
