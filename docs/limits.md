# Limits
This page says how large a pool can be, how it wears out, what a clear leaves, and what happens if two pools are mixed up. It uses the words that [README.md](../README.md#how-a-pool-works) explains.

## Memory
A slot takes its object's size, or 16 bytes if that's more, plus 4 bytes and a bit. Beside the region, both constructors allocate a summary of about 8 bytes for each 4,096 slots. A pool can have up to 2^32 - 1 slots, and asking for more panics. It never grows, but you can restore its save into a larger one.

## Retirement
A slot can be used 2^32 - 1 times, and then stays empty, since its generation would wrap. A loop that does nothing but reuse one slot gets there in about a minute. Both constructors take a lower `last_generation`, for handles that have to fit in fewer bits. You pack those yourself, since `bits()` always needs more than 32. A pool then wears out sooner: it's `Full` for good after `capacity * last_generation` objects.

## Clearing
`clear` can't be refused, and doesn't allocate. It's like destroying each object: the old handles stay refused, and a slot that has used up its generations is retired. So the pool then takes `capacity() - retired` objects, which is all of its capacity unless a slot has worn out. The slots stay touched and keep their generations, so a later save still needs a pool with room for them. The old bytes can't be reached, but aren't wiped from memory until a slot is reused.

## One pool
Nothing ties a handle or a cursor to its pool. New pools all give out the same handles, so one that's used with the wrong pool is likely to find an unrelated object, and can destroy it. `next` can panic if that pool has touched fewer slots than the cursor's own had when the walk began. A copy counts as another pool, so if you go back to one, drop the handles and cursors that you got after it was made.
