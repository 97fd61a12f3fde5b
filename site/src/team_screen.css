.columns { --column-width: 19rem }
.list > li { align-items: center; gap: .75rem }
input { width: 100% }

/* The owner goes by the address, so none of it may be cut off. */
.waiting li { flex-wrap: wrap; justify-content: end }
.waiting li > div { flex: 1 1 14rem }
.waiting small { white-space: normal }
