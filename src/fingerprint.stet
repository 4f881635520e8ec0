// A fingerprint stands for something long, so that a call can say that its sender was shown that.
import codec
import json { Json }
import sha256

pub fn of<T: Json>(value: T) -> Text { of_text(json.encode(value)) }

pub fn of_text(text: Str) -> Text { codec.hex(sha256.sha256(text)) }
