.toolbar {
  display: flex;
  flex-wrap: wrap;
  align-items: center;
  justify-content: space-between;
  gap: 0.25rem 0.75rem;
  padding: 0.4rem 1rem;
  border-bottom: 1px solid var(--border);
}

.pager, .finding-pages { display: flex; align-items: center; }
.pager output { min-width: 7.5rem; font: 1.05rem var(--font-heading); text-align: center; }
.finding-pages { gap: 0.25rem; }
input { width: 6.5rem; }
