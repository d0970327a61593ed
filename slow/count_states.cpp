// Counts reachable states by textbook saturation, for slow/counts.py. It's in another language, and
// has none of the program's tricks: a node has a child for each value, and nothing is ever freed.
//
// It reads numbers. First come the count of levels, and each one's count of values and first value.
// Then for each act, there's a count of events. An event is a count of levels, and for each its
// number and what each value becomes, or -1. It prints how many states there are after each act.
#include <algorithm>
#include <cstdint>
#include <iostream>
#include <string>
#include <unordered_map>
#include <vector>

using Node = char32_t;
using Children = std::u32string;
using Count = unsigned __int128;
const Node empty = 0, leaf = 1;

struct Event {
  int top = 1 << 30, bottom = 0;
  std::vector<std::vector<int>> next;  // It's empty for a level that's left alone.
  std::unordered_map<Node, Node> fired;
};

int levels;
std::vector<Event> events;
std::vector<const Children*> nodes(2);
std::unordered_map<Children, Node> numbers;  // No level is skipped, so children tell the level.
std::unordered_map<uint64_t, Node> unions;
std::unordered_map<Node, Node> saturated;
std::unordered_map<Node, Count> counts;

Node make(const Children& children) {
  if (children.find_first_not_of(empty) == Children::npos) return empty;
  auto [entry, is_new] = numbers.try_emplace(children, nodes.size());
  if (is_new) nodes.push_back(&entry->first);
  return entry->second;
}

Node unite(Node a, Node b) {
  if (a > b) std::swap(a, b);
  if (a == empty || a == b) return b;
  uint64_t key = uint64_t(a) << 32 | b;
  if (auto known = unions.find(key); known != unions.end()) return known->second;

  Children both = *nodes[a];
  for (size_t at = 0; at < both.size(); at++) both[at] = unite(both[at], (*nodes[b])[at]);
  return unions[key] = make(both);
}

Node fire(Event& event, Node node, int level);

void add_image(Event& event, const Children& before, Children& after, int level) {
  for (size_t from = 0; from < before.size(); from++) {
    int to = event.next[level].empty() ? int(from) : event.next[level][from];
    if (to >= 0) after[to] = unite(after[to], fire(event, before[from], level + 1));
  }
}

// Fires the events that begin at this level until they add nothing.
Node exhaust(Children children, int level) {
  for (Children before; before != children;) {
    before = children;
    for (Event& event : events) {
      if (event.top == level) add_image(event, children, children, level);
    }
  }
  return make(children);
}

Node fire(Event& event, Node node, int level) {
  if (node == empty || level > event.bottom) return node;
  if (auto known = event.fired.find(node); known != event.fired.end()) return known->second;

  Children after(nodes[node]->size(), empty);
  add_image(event, *nodes[node], after, level);
  return event.fired[node] = exhaust(after, level);
}

Node saturate(Node node, int level) {
  if (node <= leaf) return node;
  if (auto known = saturated.find(node); known != saturated.end()) return known->second;

  Children children = *nodes[node];
  for (Node& child : children) child = saturate(child, level + 1);
  return saturated[node] = exhaust(children, level);
}

Count count(Node node) {
  if (node <= leaf) return node;
  if (auto known = counts.find(node); known != counts.end()) return known->second;

  Count total = 0;
  for (Node child : *nodes[node]) total += count(child);
  return counts[node] = total;
}

std::string decimal(Count n) { return (n > 9 ? decimal(n / 10) : "") + char('0' + n % 10); }

int read_number() {
  int number;
  std::cin >> number;
  return number;
}

int main() {
  levels = read_number();
  std::vector<int> sizes(levels), firsts(levels);
  for (int level = 0; level < levels; level++) std::cin >> sizes[level] >> firsts[level];

  Node states = leaf;
  for (int level = levels - 1; level >= 0; level--) {
    Children children(sizes[level], empty);
    children[firsts[level]] = states;
    states = make(children);
  }

  for (int event_count; std::cin >> event_count;) {
    events.assign(event_count, Event{});
    for (Event& event : events) {
      event.next.resize(levels);
      for (int left = read_number(); left > 0; left--) {
        int level = read_number();
        event.top = std::min(event.top, level);
        event.bottom = std::max(event.bottom, level);
        for (int at = 0; at < sizes[level]; at++) event.next[level].push_back(read_number());
      }
    }

    saturated.clear();
    states = saturate(states, 0);
    std::cout << decimal(count(states)) << std::endl;
  }
}
