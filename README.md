# settle

Reads a physics engine's contact log, and traces what keeps waking a pile that should be at rest.
