// Where a pool's files are. The operator writes pool.json, and the worker writes only in state/.

pub data Folder { top: Path }

pub fn Folder.config(self) -> Path { "{@top}/pool.json" }
pub fn Folder.state(self) -> Path { "{@top}/state" }
pub fn Folder.lock(self) -> Path { "{@top}/state/lock" }
pub fn Folder.socket(self) -> Path { "{@top}/state/socket" }
pub fn Folder.pins(self) -> Path { "{@top}/state/contests.json" }
pub fn Folder.waits(self) -> Path { "{@top}/state/waits.jsonl" }
