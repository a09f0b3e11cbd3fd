# Reveal Together

An introduction relay. Two anonymous callers deposit private facts with conditions, and it reveals only those whose conditions can be met together.
