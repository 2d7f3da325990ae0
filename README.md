# Background Painting Field Guides

Works out how much of each layered background a moving camera will ever see. SPEC.md has the brief.
