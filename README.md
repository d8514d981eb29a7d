# plant-image

Maps a plant's sensor and actuator fields into one circulating message. SPEC.md has the brief.
