.cook { display: flex; flex-direction: column; gap: 0.75rem; padding: 1.1rem 1.1rem 0.6rem }
.cook > header { display: flex; align-items: center; gap: 0.85rem; min-height: 3.5rem }
.cook h2 { font-size: 1.3rem }
.dish { color: var(--tint-text); font-weight: 600; line-height: 1.25 }

.ingredients {
  display: -webkit-box;
  -webkit-box-orient: vertical;
  -webkit-line-clamp: 3;
  overflow: hidden;
  color: var(--muted-foreground);
  font-size: 0.875rem;
}

.cook > footer {
  display: flex;
  align-items: center;
  margin-top: auto;
  padding-top: 0.5rem;
  min-height: 2.75rem;
  border-top: 1px dashed var(--border);
}

.excluded { flex: 1; margin: 0; font-size: 0.875rem }
.sample { margin-top: 1.5rem }
.storage { display: flex; flex-wrap: wrap; align-items: baseline; gap: 0.25rem 1rem; margin-top: 1.5rem; font-size: 0.875rem }
