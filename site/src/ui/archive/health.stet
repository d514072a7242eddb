// Whether a store can be read and saved to.
import json { Json }
import storage

pub data Health { is_loading: Bool, is_unavailable: Bool, is_damaged: Bool, has_failed: Bool }

pub fn of<T: Json + Copy + Owned>(store: storage.records<T>) -> Health {
  Health {
    is_loading: store.is_loading,
    is_unavailable: store.is_unavailable,
    is_damaged: not store.unreadable.is_empty(),
    has_failed: store.has_failed,
  }
}
