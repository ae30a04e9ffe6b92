// As much of the server's replies as the scripts read.
import json { Json }

pub data Page<Item: Owned> { items: List<Item>, next: Text? }
pub Page<Item: Json> is Json

// A file, a box or a batch in a list.
pub data Listed is Json { code: Text }

pub data Hold is Json { id: Text }
pub data Matter is Json { title: Text, ended_on: Text? }

// What a signer looks at, in a box or a batch.
pub data Review is Json { status: Text, fingerprint: Text }

pub data Signer { name: Text }
pub data BatchedBox { code: Text, file_count: Int }

// A box, or its certificate.
pub data ShownBox is Json { batch: Text?, signatures: List<Signer>, files: List<Listed> }

// A batch, or its certificate.
pub data ShownBatch is Json { witnesses: List<Signer>, boxes: List<BatchedBox> }
