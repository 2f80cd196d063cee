import ./name { Name }

// Someone as others see them.
pub data Member { key id: Text, name: Name }
