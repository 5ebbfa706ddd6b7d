# Mix Batch Allergen Gate

An HTTP service that sequences ice cream runs on each freezer, blocks nut-free runs until a signed washdown, and lets only quality leads release batches.
