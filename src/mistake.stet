// Why a layout or a character table was refused. Lines count from 1.
pub data Mistake { line: Size, message: Text }
