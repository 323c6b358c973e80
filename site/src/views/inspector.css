/* A slider can make this sentence longer, and mustn't be pushed from under the pointer. */
@media (min-width: 641px) { .wind { min-height: 3lh; } }
