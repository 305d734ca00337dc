// Where a pool's files are. The operator writes pool.json, and the worker writes only in state/.

pub data Folder { top: Path }

pub fn Folder.config(self) -> Path { "{@top}/pool.json" }
