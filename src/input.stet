// The failure for a map or an inventory that can't be understood.
pub data Mistake { line: Int, message: Text }
