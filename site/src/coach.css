.coach { flex: none; background: light-dark(#fffbe6, #2b2718) }

/* In a narrow card it's the heading that wraps, so the buttons stay put when it changes. */
.coach > header { flex-wrap: nowrap; gap: 4px; align-items: start; padding-top: 8px }
.coach > header h2 { flex: 1; margin-top: 3px; white-space: normal }
.words { min-height: 120px; padding: 2px 14px 12px }
#reply { display: grid; gap: 8px; justify-items: start; scroll-margin: 40px 0 12px }
p { margin: 0; font-size: 0.9rem; line-height: 1.45 }
.finding { font-size: 1rem }

.topic { padding: 2px 8px; border-radius: 1rem; color: white; font-size: 0.8rem; white-space: nowrap }
.topic.cleared { background: #2b7a48 }
.topic.stopped { background: #bf2b2b }
.topic.lane { background: #3f5f9e }
.topic.mistake { background: #8a5a00 }
.topic.limit { background: #1a7571 }
.topic.marble { background: #7a459d }
