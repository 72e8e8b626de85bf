.details {
  display: flex;
  flex: none;
  flex-wrap: wrap;
  gap: 0.375rem;
  max-height: 35%;
  padding: 0.375rem 1rem;
  overflow: auto;
  border-bottom: 1px solid var(--border);
}

.detail-name { max-width: 12rem; overflow: hidden; text-overflow: ellipsis; white-space: nowrap }
