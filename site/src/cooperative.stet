// The cooperative's list, as it's saved in this browser.
import json { Json }
import storage
import ./catalog { Catalog }
import ./list_file

// `own` is none until the caretaker changes something.
data Saved { own: Catalog? = none }
Saved is Json

live store = storage.slot("list", Saved {})

pub live list = @store.value.own else list_file.sample()
